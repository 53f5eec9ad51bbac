// The form that records any coat on a dry panel, for today or an earlier day.
import calls { Seen }
import ../../src/coats
import ../../src/inventory { PanelDetails }
import ../../src/kinds { Kind }
import ../../src/panels { SeenPanel }
import ./layout { Field }

// The coats that would keep the panel on the way to its order's finish, or else to any finish.
fn expected_ids(details: PanelDetails) -> List<Text> {
  if details.stages.first_where(stage => stage.state is :to_come) is some(next) {
    return [copy next.kind.id]
  }

  details.prospects.filter_map(prospect => prospect.next?.id)
}

pub view CoatForm(details: PanelDetails, all_kinds: [Kind], seen: Seen<SeenPanel>) {
  live expected = expected_ids(details)
  var kind_id = expected_ids(details).first() else ""
  live is_astray = not @kind_id.is_empty() and not @expected.has(@kind_id)

  <form class="card" on.submit={await Server.coats.record(seen, @kind_id, form)}>
    <h2>"Record a coat"</h2>
    <label>
      "Coat"
      <select value={edit @kind_id} required>
        <option value="">"Choose a coat"</option>
        for kind in all_kinds { <option value={kind.id}>{kind.name}</option> }
      </select>
    </label>
    <Field label="Day, if it wasn't today" name="applied_on" type="date"/>
    if @is_astray {
      if details.summary.holder is some(holder) {
        <p class="alert warning">
          "{holder.student}'s order doesn't call for this coat, and would need another panel."
        </p>
        <label>
          <input type="checkbox" name="releases_order" required/>"Take the order off this panel"
        </label>
      } else {
        <p class="alert warning">
          "No finish goes on with this coat, so no order could have the panel."
        </p>
      }
    }
    <footer><button class="primary">"Record coat"</button></footer>
  </form>
}

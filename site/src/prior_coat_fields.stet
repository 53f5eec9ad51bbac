// The fields for the coats that new panels already have.
import icons { Icon }
import extra/sortable { Sortable }
import ../../share/prior_coats { max_prior_coats }
import ../../src/kinds { Kind }
import ./layout { Field }

// `id` keeps what's in a row's fields as others are moved or removed. `position` counts from 1.
data Row { id: Int, position: Int }

pub view PriorCoatFields(all_kinds: [Kind]) {
  var ids: List<Int> = []
  var last_id = 0
  live rows = List.filled_by(@ids.size, i => Row { id: @ids[i], position: i + 1 })

  <fieldset class="prior-coats">
    <legend>"Coats that they already have"</legend>
    if @rows.is_empty() {
      <p class="muted">
        "None, so they're bare wood. Waiting orders are matched by the coats entered here."
      </p>
    } else {
      <p class="muted">"From the wood outward. Every panel gets the same ones."</p>
      <Sortable
        items={@rows}
        id={row => row.id}
        name={row => "coat {row.position}"}
        label="Coats"
        by_handle_only
        on.move={value.apply(edit @ids, id => id)}
      >
        view row(row) {
          <CoatRow row={row} all_kinds={all_kinds} on.remove={@ids.retain(id => id != row.id)}/>
        }
      </Sortable>
    }
    <button
      type="button"
      class="small"
      disabled={@rows.size >= max_prior_coats}
      on.click={
        @last_id += 1
        @ids.push(@last_id)
      }
    >
      <Icon name={icons.plus}/>"Add a coat"
    </button>
  </fieldset>
}

view CoatRow(row: Row, all_kinds: [Kind], on.remove) {
  <div class="prior-coat">
    <div>
      <div>
        <label>
          "Coat {row.position}"
          <select name="prior_coats[{row.id}].kind_id" required>
            <option value="">"Choose a coat"</option>
            for kind in all_kinds { <option value={kind.id}>{kind.name}</option> }
          </select>
        </label>
      </div>
      <Field
        label="Day of coat {row.position}"
        name="prior_coats[{row.id}].applied_on"
        type="date"
        required
      />
    </div>
    <button
      type="button"
      class="ghost icon small"
      aria-label="Remove coat {row.position}"
      on.click={on.remove()}
    >
      <Icon name={icons.x}/>
    </button>
  </div>
}

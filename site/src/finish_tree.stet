// The finishes as one tree of coats, which shows how far they share a beginning.
import extra/tree_view { Item }
import ../../src/finishes { ListedFinish }
import ./drawings { CoatName }

pub view FinishTree(finishes: [ListedFinish]) {
  live all_kinds = finishes.flat_map(finish => finish.coats)

  <tree_view.Tree
    items={branches(finishes, 0, "")}
    label="Finishes by their coats"
    class="finish-tree"
  >
    view text(row) {
      kind_id = row.id.cut_last('/').1 else ""
      if @all_kinds.first_where(kind => kind.id == kind_id) is some(kind) {
        <CoatName name={kind.name} tone={kind.tone}/>
      }
      if not row.detail.is_empty() { <span class="badge primary">{row.detail}</span> }
    }
  </tree_view.Tree>
}

// These finishes all share their first `depth` coats. An item's id is the path of coats down to it,
// and its detail names the finishes that end there.
fn branches(finishes: [ListedFinish], depth: Int, path: Str) -> List<Item> {
  var items = List<Item>()
  for finish in finishes {
    kind = finish.coats.get(depth) else continue
    id = "{path}/{kind.id}"
    if items.any(item => item.id == id) { continue }

    sharing = finishes.filter(it => it.coats.get(depth)?.id == kind.id)
    ending_here = sharing.filter(it => it.coats.size == depth + 1)
    items.push(Item {
      id,
      label: kind.name,
      detail: ending_here.map(it => copy it.choice.name).join(", "),
      children: branches(sharing, depth + 1, id),
      starts_open: true,
    })
  }

  items
}

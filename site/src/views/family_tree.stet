// The lit flights as a tree, in which each is under the one that it inherited from.
import extra/tree_view
import extra/viewers/trees
import ../focus
import ../rules/week { Leg }
import ../source

pub view FamilyTree(chosen: Size) {
  live outline = trees.from_records(
    focus.family,
    at => item_for(source.week.legs[at], at),
    at => source.week.legs[at].parent().map(parent => "{parent}"),
  )

  // The tree isn't told which is chosen, since it would scroll the whole page down to that row.
  live tree = tree_view.tree(@outline, selects_branches: true, on.select: go_to(value))

  <tree_view.Rows class="family" tree={@tree} label="Ancestors and descendants">
    view row(it) {
      <tree_view.TreeRow tree={@tree} row={it} class.chosen={it.id == "{chosen}"}>
        <tree_view.Label row={it}/>
      </tree_view.TreeRow>
    }
  </tree_view.Rows>
}

fn go_to(id: Str) {
  at = id.to_int() else panic("an item's id is its leg's position")
  focus.go_to(:flight(at))
}

fn item_for(leg: Leg, at: Size) -> trees.Item {
  detail = match leg.split.source {
    some(parent) => "{leg.split.inherited} via {parent.resource.name}"
    none if leg.flight.lost_en_route() > 0 =>
      "{leg.split.new} new, {leg.flight.lost_en_route()} en route"
    none => "{leg.split.new} new"
  }

  trees.Item { id: "{at}", label: leg.flight.number, detail, starts_open: true }
}

// The pass between widths and heights, which gives each member of a group that group's width.

import ./content { LayoutProblem }
import ./line { Extent }
import ./node { NodeId, Nodes, invalidate }
import ./outline { Part }
import ./plan { Plan }
import ./widths

// Returns the root's minimum width with every group at its least. The widths have to have been
// measured, so `measure_content` isn't asked anything.
pub fn settle(
  edit nodes: Nodes,
  root: NodeId,
  parts: [Part],
  window: Int?,
  measure_content: fn(u64) -> Extent,
) -> Int fails LayoutProblem {
  if parts.is_empty() { return nodes.at(root).width_limits().min }

  chosen = Plan(parts, window)
  give_widths(edit nodes, parts, chosen)
  widths.measure(edit nodes, root, measure_content)

  // A plan adds up widths in its own way, so this checks it against the tree's.
  needed = nodes.at(root).width_limits().min
  if not chosen.min_width <= needed <= max(window else needed, chosen.min_width) {
    panic("groups only make the root overflow when they're at their least")
  }

  chosen.min_width
}

fn give_widths(edit nodes: Nodes, parts: [Part], chosen: Plan) {
  for part in parts {
    if part.style.is_member() {
      give_width(edit nodes, part.id, chosen.widths[part.style.width_group])
    }
  }
}

// What's inside the member stays as it was, so only the boxes around it have anything to forget.
fn give_width(edit nodes: Nodes, id: NodeId, width: Int) {
  if nodes.at(id).group_width == width { return }
  invalidate(edit nodes, nodes.at(id).parent else panic("the root isn't a member"))
  nodes.at(id).group_width = width
}

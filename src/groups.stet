// The pass between widths and heights, which gives each member of a group that group's width.

import ./content { LayoutProblem }
import ./line { Extent }
import ./node { NodeId, Nodes, invalidate, subtree }
import ./plan { Part, Plan }
import ./widths

// The widths have to have been measured, so `measure_content` isn't asked anything.
pub fn settle(edit nodes: Nodes, root: NodeId, measure_content: fn(u64) -> Extent)
    fails LayoutProblem {
  if not nodes.at(root).holds_members { return }

  parts = outline(nodes, root)
  give_widths(edit nodes, parts, Plan(parts))
  widths.measure(edit nodes, root, measure_content)
}

// Returns the members and the boxes around them, each after its parent.
fn outline(nodes: Nodes, root: NodeId) -> List<Part> {
  subtree(nodes, root, node => node.follows_groups())
    .map(id => Part { id, style: nodes.at(id).style, inner: nodes.at(id).widths() })
}

fn give_widths(edit nodes: Nodes, parts: [Part], chosen: Plan) {
  for part in parts {
    if part.style.is_member() {
      give_width(edit nodes, part.id, chosen.widths[part.style.width_group])
    }
  }
}

// What's inside the member stays as it was, so only the boxes around it have anything to forget.
fn give_width(edit nodes: Nodes, id: NodeId, width: Int) {
  if nodes.at(id).group_width == width { return }
  invalidate(edit nodes, nodes.at(id).parent else panic("the root isn't a member"))
  nodes.at(id).group_width = width
}

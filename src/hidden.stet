// Finds and measures the hidden members that count toward a group's width.
//
// Their content is the only hidden content that's ever asked about. If it counted by older answers,
// or not at all until it was first shown, an updated layout wouldn't equal one from scratch.

import ./content { LayoutProblem }
import ./line { Extent }
import ./node { NodeId, Nodes, subtree }
import ./outline { Part }
import ./widths

// Returns the hidden members of the groups that have a member among `parts`. A group with no member
// shown has no part in the layout, so it's left unmeasured.
pub fn measure_members(
  edit nodes: Nodes,
  root: NodeId,
  parts: [Part],
  measure_content: fn(u64) -> Extent,
) -> List<Part> fails LayoutProblem {
  ids = find_members(nodes, root, parts)
  for id in ids { widths.measure(edit nodes, id, measure_content) }
  ids.map(id => Part(nodes, id))
}

fn find_members(nodes: Nodes, root: NodeId, parts: [Part]) -> List<NodeId> {
  if parts.is_empty() or not nodes.at(root).holds_hidden { return [] }

  var shown = Set<NodeId>(), groups = Set<Int>()
  for part in parts {
    if part.style.is_member() {
      shown.add(part.id)
      groups.add(part.style.width_group)
    }
  }

  subtree(nodes, root, (_, _) => true)
    .filter(id => groups.has(nodes.at(id).style.width_group) and not shown.has(id))
}

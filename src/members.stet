// Finds the members of width groups around a box and inside it, so that no edit nests two of them.

import ./answers { ancestor }
import ./node { NodeId, Nodes, subtree }

// Returns true if the box, or one around it, is a member.
pub fn is_in_member(nodes: Nodes, id: NodeId) -> Bool {
  claim result == any_around(nodes, id)

  var at = id
  while not nodes.at(at).style.is_member() { at = nodes.at(at).parent else return false }
  true
}

// Returns true if the box, or one inside it, is a member.
pub fn has_member(nodes: Nodes, id: NodeId) -> Bool {
  claim result == any_inside(nodes, id)

  subtree(nodes, id, _ => true).any(inside => nodes.at(inside).style.is_member())
}

pub spec fn any_around(nodes: Nodes, id: NodeId) -> Bool {
  any outer: NodeId { is_member(nodes, outer) and is_within(nodes, id, outer) }
}

pub spec fn any_inside(nodes: Nodes, id: NodeId) -> Bool {
  any inner: NodeId { is_member(nodes, inner) and is_within(nodes, inner, id) }
}

pub spec fn is_member(nodes: Nodes, id: NodeId) -> Bool {
  nodes.has(id) and nodes.at(id).style.width_group != 0
}

spec fn is_within(nodes: Nodes, id: NodeId, outer: NodeId) -> Bool {
  any levels: Size { ancestor(nodes, id, levels) == outer }
}

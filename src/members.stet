// Finds the members of width groups around a box and inside it, so that no edit nests two of them.

import ./nesting { are_linked, is_within }
import ./node { NodeId, Nodes, any_enclosing, everything_in }

// Returns true if the box, or one around it, is a member.
pub fn is_in_member(nodes: Nodes, id: NodeId) -> Bool {
  claim result == any_around(nodes, id)

  any_enclosing(nodes, id, (_, node) => node.style.is_member())
}

// Returns true if the box, or one inside it, is a member.
pub fn has_member(nodes: Nodes, id: NodeId) -> Bool {
  proved require are_linked(nodes)
  claim result == any_inside(nodes, id)

  everything_in(nodes, id).any(inside => nodes.at(inside).style.is_member())
}

pub spec fn any_around(nodes: Nodes, id: NodeId) -> Bool {
  opaque

  any outer: NodeId { is_member(nodes, outer) and is_within(nodes, id, outer) }
}

pub spec fn any_inside(nodes: Nodes, id: NodeId) -> Bool {
  opaque

  any inner: NodeId { is_member(nodes, inner) and is_within(nodes, inner, id) }
}

spec fn is_member(nodes: Nodes, id: NodeId) -> Bool {
  nodes.has(id) and nodes.at(id).style.width_group != 0
}

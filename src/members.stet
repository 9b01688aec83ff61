// Finds the members of width groups around a box and inside it, so that no edit nests two of them.

import ./nesting { are_linked, has_all_inside, is_within, step_out }
import ./node { NodeId, Nodes, subtree }

// Returns true if the box, or one around it, is a member.
pub fn is_in_member(nodes: Nodes, id: NodeId) -> Bool {
  claim result == any_around(nodes, id)

  var at = id
  while not nodes.at(at).style.is_member() {
    proof look_outward(nodes, at)
    at = nodes.at(at).parent else return false
  }

  true
}

// Returns true if the box, or one inside it, is a member.
pub fn has_member(nodes: Nodes, id: NodeId) -> Bool {
  proved require are_linked(nodes)
  claim result == any_inside(nodes, id)

  boxes = subtree(nodes, id, (_, _) => true)
  proof has_all_inside(nodes, boxes, id)
  boxes.any(inside => nodes.at(inside).style.is_member())
}

pub spec fn any_around(nodes: Nodes, id: NodeId) -> Bool {
  opaque

  any outer: NodeId { is_member(nodes, outer) and is_within(nodes, id, outer) }
}

pub spec fn any_inside(nodes: Nodes, id: NodeId) -> Bool {
  opaque

  any inner: NodeId { is_member(nodes, inner) and is_within(nodes, inner, id) }
}

spec fn is_member(nodes: Nodes, id: NodeId) -> Bool {
  nodes.has(id) and nodes.at(id).style.width_group != 0
}

proof fn look_outward(nodes: Nodes, id: NodeId) {
  require nodes.has(id)
  claim any_around(nodes, id)
    == (is_member(nodes, id) or (nodes.at(id).parent is some(parent) and any_around(nodes, parent)))

  prove every outer: NodeId {
    is_within(nodes, id, outer)
      == (id == outer or (nodes.at(id).parent is some(parent) and is_within(nodes, parent, outer)))
  } by {
    step_out(nodes, id, outer)
  }
}

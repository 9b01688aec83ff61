// Why no box under the root is inside itself, so that a proof can work inward from any of them.

import ./answers { Levels, ancestor, is_within, step_out }
import ./node { NodeId, Nodes }
import ./sound { are_same_dialog, is_root }

pub spec fn is_inside_itself(nodes: Nodes, id: NodeId) -> Bool {
  nodes.has(id) and nodes.at(id).parent is some(parent) and is_within(nodes, parent, id)
}

// Counts the box and those inside it.
pub spec fn count_within(nodes: Nodes, outer: NodeId) -> Int {
  opaque

  claim result >= 0

  nodes.ids().count(id => is_within(nodes, id, outer))
}

pub proof fn child_is_smaller(nodes: Nodes, parent: NodeId, child: NodeId) {
  require is_child(nodes, parent, child) and not is_inside_itself(nodes, parent)
  claim not is_inside_itself(nodes, child)
  claim count_within(nodes, child) < count_within(nodes, parent)

  prove every id: NodeId {
    if is_within(nodes, id, child) { is_within(nodes, id, parent) }
  } by {
    is_within_parent(nodes, parent, child, id)
  }

  // The parent counts itself, and its child doesn't count it.
  step_out(nodes, parent, parent)
  step_out(nodes, parent, child)
}

spec fn is_child(nodes: Nodes, parent: NodeId, child: NodeId) -> Bool {
  nodes.has(parent) and nodes.has(child) and nodes.at(child).parent == parent
}

proof fn is_within_parent(nodes: Nodes, parent: NodeId, child: NodeId, id: NodeId) {
  require is_child(nodes, parent, child) and is_within(nodes, id, child)
  claim is_within(nodes, id, parent)

  prove every levels: Levels {
    if ancestor(nodes, id, levels.count) == child { is_within(nodes, id, parent) }
  } by {
    climb_to_parent(nodes, parent, child, id, levels.count)
  }
}

proof fn climb_to_parent(nodes: Nodes, parent: NodeId, child: NodeId, id: NodeId, levels: Int) {
  require is_child(nodes, parent, child) and ancestor(nodes, id, levels) == child
  claim is_within(nodes, id, parent)

  step_out(nodes, id, parent)
  if levels > 0 and nodes.at(id).parent is some(outer) {
    climb_to_parent(nodes, parent, child, outer, levels - 1)
  }
}

// A box that's under the root of one tree is under that of any with the same dialog.
pub proof fn stays_under_root(a: Nodes, b: Nodes, id: NodeId, root: NodeId) {
  require are_same_dialog(a, b) and is_root(a, root)
  claim if is_within(a, id, root) { is_within(b, id, root) and not is_inside_itself(b, id) }

  prove every levels: Levels {
    if ancestor(a, id, levels.count) == root {
      is_within(b, id, root) and not is_inside_itself(b, id)
    }
  } by {
    climb_to_root(a, b, id, root, levels.count)
  }
}

proof fn climb_to_root(a: Nodes, b: Nodes, id: NodeId, root: NodeId, levels: Int) {
  require are_same_dialog(a, b) and is_root(a, root) and ancestor(a, id, levels) == root
  claim is_within(b, id, root) and not is_inside_itself(b, id)

  step_out(b, id, root)
  if levels > 0 and a.at(id).parent is some(parent) {
    climb_to_root(a, b, parent, root, levels - 1)
    child_is_smaller(b, parent, id)
  }
}

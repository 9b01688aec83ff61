// Says how boxes are linked, and which are inside which. No box under the root is inside itself, so
// a proof can work inward from any of them.

import ./compare { are_same_dialog }
import ./node { NodeId, Nodes }

// Parents and children name each other, and no child is listed twice.
pub spec fn are_linked(nodes: Nodes) -> Bool {
  every id: NodeId {
    if nodes.has(id) { is_linked(nodes, id) }
  }
}

spec fn is_linked(nodes: Nodes, id: NodeId) -> Bool {
  nodes.has(id) and {
    node = nodes.at(id)
    (node.content is none or node.children.size == 0)
      and (every child in node.children { nodes.has(child) and nodes.at(child).parent == id })
      and are_distinct(node.children)
      and if node.parent is some(parent) { nodes.has(parent) and nodes.at(parent).children.has(id) }
  }
}

pub spec fn are_distinct(ids: [NodeId]) -> Bool {
  every j in 0..ids.size {
    every i in 0..j { ids[i] != ids[j] }
  }
}

pub spec fn is_root(nodes: Nodes, id: NodeId) -> Bool {
  nodes.has(id) and nodes.at(id).parent is none
}

// Returns the box that's some number of levels out from this one.
pub spec fn ancestor(nodes: Nodes, id: NodeId, levels: Int) -> NodeId? {
  if not nodes.has(id) { return none }
  if levels <= 0 { id } else { ancestor(nodes, try nodes.at(id).parent, levels - 1) }
}

pub spec data Levels { count: Int }

// The box is `outer`, or is inside it at any depth.
pub spec fn is_within(nodes: Nodes, id: NodeId, outer: NodeId) -> Bool {
  opaque

  any levels: Levels { ancestor(nodes, id, levels.count) == outer }
}

pub spec fn is_inside_itself(nodes: Nodes, id: NodeId) -> Bool {
  nodes.has(id) and nodes.at(id).parent is some(parent) and is_within(nodes, parent, id)
}

// Counts the box and those inside it.
pub spec fn count_within(nodes: Nodes, outer: NodeId) -> Int {
  opaque

  claim result >= 0

  nodes.ids().count(id => is_within(nodes, id, outer))
}

proof fn is_within_ancestor(nodes: Nodes, id: NodeId, outer: NodeId, levels: Levels) {
  claim if ancestor(nodes, id, levels.count) == outer { is_within(nodes, id, outer) }
}

pub proof fn step_out(nodes: Nodes, id: NodeId, outer: NodeId) {
  claim is_within(nodes, id, outer)
    == (nodes.has(id)
      and (id == outer
        or (nodes.at(id).parent is some(parent) and is_within(nodes, parent, outer))))

  is_within_ancestor(nodes, id, outer, Levels { count: 0 })
  if nodes.has(id) and id != outer and nodes.at(id).parent is some(parent) {
    prove every levels: Levels {
      if ancestor(nodes, id, levels.count) == outer { is_within(nodes, parent, outer) }
    } by {
      is_within_ancestor(nodes, parent, outer, Levels { count: levels.count - 1 })
    }

    prove every levels: Levels {
      if ancestor(nodes, parent, levels.count) == outer { is_within(nodes, id, outer) }
    } by {
      is_within_ancestor(nodes, id, outer, Levels { count: max(levels.count, 0) + 1 })
    }
  }
}

// `step_out`, for every outer box at once.
pub proof fn look_outward(nodes: Nodes, id: NodeId) {
  require nodes.has(id)
  claim every outer: NodeId {
    is_within(nodes, id, outer)
      == (id == outer or (nodes.at(id).parent is some(parent) and is_within(nodes, parent, outer)))
  } by {
    step_out(nodes, id, outer)
  }
}

// A list that has a box, and the children of each box in it, has everything inside that box.
pub proof fn has_all_inside(nodes: Nodes, ids: [NodeId], outer: NodeId) {
  require are_linked(nodes) and ids.has(outer) and has_children(nodes, ids)
  claim every id: NodeId {
    every levels: Size {
      if ancestor(nodes, id, levels) == outer { ids.has(id) }
    }
  } by {
    has_descendant(nodes, ids, outer, id, levels)
  }

  claim every id: NodeId {
    if is_within(nodes, id, outer) { ids.has(id) }
  }
}

spec fn has_children(nodes: Nodes, ids: [NodeId]) -> Bool {
  every id in ids {
    nodes.has(id) and every child in nodes.at(id).children { ids.has(child) }
  }
}

proof fn has_descendant(nodes: Nodes, ids: [NodeId], outer: NodeId, id: NodeId, levels: Int) {
  require are_linked(nodes) and ids.has(outer) and has_children(nodes, ids)
  claim if ancestor(nodes, id, levels) == outer { ids.has(id) }

  if levels > 0 and nodes.has(id) and nodes.at(id).parent is some(parent) {
    has_descendant(nodes, ids, outer, parent, levels - 1)
  }
}

pub proof fn child_is_smaller(nodes: Nodes, parent: NodeId, child: NodeId) {
  require is_child(nodes, parent, child) and not is_inside_itself(nodes, parent)
  claim not is_inside_itself(nodes, child)
  claim count_within(nodes, child) < count_within(nodes, parent)

  prove every id: NodeId {
    if is_within(nodes, id, child) { is_within(nodes, id, parent) }
  } by {
    is_within_parent(nodes, parent, child, id)
  }

  // The parent counts itself.
  step_out(nodes, parent, parent)

  // Its child doesn't count it.
  step_out(nodes, parent, child)
}

spec fn is_child(nodes: Nodes, parent: NodeId, child: NodeId) -> Bool {
  nodes.has(parent) and nodes.has(child) and nodes.at(child).parent == parent
}

proof fn is_within_parent(nodes: Nodes, parent: NodeId, child: NodeId, id: NodeId) {
  require is_child(nodes, parent, child) and is_within(nodes, id, child)
  claim is_within(nodes, id, parent)

  prove every levels: Levels {
    if ancestor(nodes, id, levels.count) == child { is_within(nodes, id, parent) }
  } by {
    climb_to_parent(nodes, parent, child, id, levels.count)
  }
}

proof fn climb_to_parent(nodes: Nodes, parent: NodeId, child: NodeId, id: NodeId, levels: Int) {
  require is_child(nodes, parent, child) and ancestor(nodes, id, levels) == child
  claim is_within(nodes, id, parent)

  step_out(nodes, id, parent)
  if levels > 0 and nodes.at(id).parent is some(outer) {
    climb_to_parent(nodes, parent, child, outer, levels - 1)
  }
}

// A box that's under the root of one tree is under that of any with the same dialog.
pub proof fn stays_under_root(a: Nodes, b: Nodes, id: NodeId, root: NodeId) {
  require are_same_dialog(a, b) and is_root(a, root)
  claim if is_within(a, id, root) { is_within(b, id, root) and not is_inside_itself(b, id) }

  prove every levels: Levels {
    if ancestor(a, id, levels.count) == root {
      is_within(b, id, root) and not is_inside_itself(b, id)
    }
  } by {
    climb_to_root(a, b, id, root, levels.count)
  }
}

proof fn climb_to_root(a: Nodes, b: Nodes, id: NodeId, root: NodeId, levels: Int) {
  require are_same_dialog(a, b) and is_root(a, root) and ancestor(a, id, levels) == root
  claim is_within(b, id, root) and not is_inside_itself(b, id)

  step_out(b, id, root)
  if levels > 0 and a.at(id).parent is some(parent) {
    climb_to_root(a, b, parent, root, levels - 1)
    child_is_smaller(b, parent, id)
  }
}

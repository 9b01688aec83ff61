// Says when the answers that a tree remembers are the ones that the caller would give now.

import ./content { Content, Height }
import ./line { Extent }
import ./node { NodeId, Nodes }
import ./sound

pub spec fn has_true_widths(nodes: Nodes, measure: fn(u64) -> Extent) -> Bool {
  every id: NodeId {
    if nodes.has(id)
        and nodes.at(id).content is some(content)
        and content.known_widths is some(known) {
      known.min == measure(content.widget).min
        and known.natural == max(measure(content.widget).natural, known.min)
    }
  }
}

pub spec fn has_true_heights(nodes: Nodes, measure: fn(u64, Int) -> Height) -> Bool {
  every id: NodeId {
    if nodes.has(id)
        and nodes.at(id).content is some(content)
        and content.known_height is some(known) {
      known.answer == measure(content.widget, known.width)
    }
  }
}

pub spec fn have_same_widths(a: Nodes, b: Nodes) -> Bool {
  every id: NodeId {
    if a.has(id) and b.has(id) {
      a.at(id).content?.known_widths == b.at(id).content?.known_widths
    }
  }
}

pub spec fn keeps_known_widths(before: Nodes, after: Nodes) -> Bool {
  every id: NodeId {
    if before.has(id) and after.has(id) and before.at(id).content?.known_widths is some(known) {
      after.at(id).content?.known_widths == known
    }
  }
}

pub spec fn have_same_heights(a: Nodes, b: Nodes) -> Bool {
  every id: NodeId {
    if a.has(id) and b.has(id) {
      a.at(id).content?.known_height == b.at(id).content?.known_height
    }
  }
}

// The box remembers nothing that the caller has said about it.
pub spec fn has_no_answers(nodes: Nodes, id: NodeId) -> Bool {
  if nodes.has(id) and nodes.at(id).content is some(content) {
    content.known_widths is none and content.known_height is none
  }
}

// Each box remembers the same answers as before, or none.
pub spec fn adds_no_answers(before: Nodes, after: Nodes) -> Bool {
  every id: NodeId {
    has_no_answers(after, id)
      or (before.has(id)
        and after.has(id)
        and identical(before.at(id).content, after.at(id).content))
  }
}

// Returns the box that's some number of levels out from this one.
pub spec fn ancestor(nodes: Nodes, id: NodeId, levels: Int) -> NodeId? {
  if not nodes.has(id) { return none }
  if levels <= 0 { id } else { ancestor(nodes, try nodes.at(id).parent, levels - 1) }
}

pub spec data Levels { count: Int }

// The box is `outer`, or is inside it at any depth.
pub spec fn is_within(nodes: Nodes, id: NodeId, outer: NodeId) -> Bool {
  opaque

  any levels: Levels { ancestor(nodes, id, levels.count) == outer }
}

proof fn is_within_ancestor(nodes: Nodes, id: NodeId, outer: NodeId, levels: Levels) {
  claim if ancestor(nodes, id, levels.count) == outer { is_within(nodes, id, outer) }
}

pub proof fn step_out(nodes: Nodes, id: NodeId, outer: NodeId) {
  claim is_within(nodes, id, outer)
    == (nodes.has(id)
      and (id == outer
        or (nodes.at(id).parent is some(parent) and is_within(nodes, parent, outer))))

  is_within_ancestor(nodes, id, outer, Levels { count: 0 })
  if nodes.has(id) and id != outer and nodes.at(id).parent is some(parent) {
    prove every levels: Levels {
      if ancestor(nodes, id, levels.count) == outer { is_within(nodes, parent, outer) }
    } by {
      is_within_ancestor(nodes, parent, outer, Levels { count: levels.count - 1 })
    }

    prove every levels: Levels {
      if ancestor(nodes, parent, levels.count) == outer { is_within(nodes, id, outer) }
    } by {
      is_within_ancestor(nodes, id, outer, Levels { count: max(levels.count, 0) + 1 })
    }
  }
}

// A list that has a box, and the children of each box in it, has everything inside that box.
pub proof fn has_all_inside(nodes: Nodes, ids: [NodeId], outer: NodeId) {
  require sound.are_linked(nodes) and ids.has(outer) and has_children(nodes, ids)
  claim every id: NodeId {
    every levels: Size {
      if ancestor(nodes, id, levels) == outer { ids.has(id) }
    }
  } by {
    has_descendant(nodes, ids, outer, id, levels)
  }

  claim every id: NodeId {
    if is_within(nodes, id, outer) { ids.has(id) }
  }
}

spec fn has_children(nodes: Nodes, ids: [NodeId]) -> Bool {
  every id in ids {
    nodes.has(id) and every child in nodes.at(id).children { ids.has(child) }
  }
}

proof fn has_descendant(nodes: Nodes, ids: [NodeId], outer: NodeId, id: NodeId, levels: Int) {
  require sound.are_linked(nodes) and ids.has(outer) and has_children(nodes, ids)
  claim if ancestor(nodes, id, levels) == outer { ids.has(id) }

  if levels > 0 and nodes.has(id) and nodes.at(id).parent is some(parent) {
    has_descendant(nodes, ids, outer, parent, levels - 1)
  }
}

// Says when the answers that a tree remembers are the ones that the caller would give now, and when
// they're the same as another tree's.

import ./content { Height }
import ./line { Extent }
import ./node { NodeId, Nodes }

pub spec fn has_true_widths(nodes: Nodes, measure: fn(u64) -> Extent) -> Bool {
  every id: NodeId {
    if nodes.has(id)
        and nodes.at(id).content is some(content)
        and content.known_widths is some(known) {
      known.min == measure(content.widget).min
        and known.natural == max(measure(content.widget).natural, known.min)
    }
  }
}

pub spec fn has_true_heights(nodes: Nodes, measure: fn(u64, Int) -> Height) -> Bool {
  every id: NodeId {
    if nodes.has(id)
        and nodes.at(id).content is some(content)
        and content.known_height is some(known) {
      known.answer == measure(content.widget, known.width)
    }
  }
}

// Both remember the same of what the caller has said about each widget.
pub spec fn have_same_answers(a: Nodes, b: Nodes) -> Bool {
  every id: NodeId {
    if a.has(id) and b.has(id) { identical(a.at(id).content, b.at(id).content) }
  }
}

pub spec fn have_same_widths(a: Nodes, b: Nodes) -> Bool {
  every id: NodeId {
    if a.has(id) and b.has(id) {
      a.at(id).content?.known_widths == b.at(id).content?.known_widths
    }
  }
}

pub spec fn keeps_known_widths(before: Nodes, after: Nodes) -> Bool {
  every id: NodeId {
    if before.has(id) and after.has(id) and before.at(id).content?.known_widths is some(known) {
      after.at(id).content?.known_widths == known
    }
  }
}

pub spec fn have_same_heights(a: Nodes, b: Nodes) -> Bool {
  every id: NodeId {
    if a.has(id) and b.has(id) {
      a.at(id).content?.known_height == b.at(id).content?.known_height
    }
  }
}

// The box remembers nothing that the caller has said about it.
pub spec fn has_no_answers(nodes: Nodes, id: NodeId) -> Bool {
  if nodes.has(id) and nodes.at(id).content is some(content) {
    content.known_widths is none and content.known_height is none
  }
}

// Each box remembers the same answers as before, or none.
pub spec fn adds_no_answers(before: Nodes, after: Nodes) -> Bool {
  every id: NodeId {
    has_no_answers(after, id)
      or (before.has(id)
        and after.has(id)
        and identical(before.at(id).content, after.at(id).content))
  }
}

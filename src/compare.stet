// Ways to compare the boxes of two trees, or of one tree before and after a step. answers.stet
// compares what they remember of the caller's answers.

import ./node { Node, NodeId, Nodes }

// Both have the same boxes in the same places, with the same styles and widgets. They may remember
// different things.
pub spec fn are_same_dialog(a: Nodes, b: Nodes) -> Bool {
  every id: NodeId {
    a.has(id) == b.has(id) and if a.has(id) { are_same_box(a.at(id), b.at(id)) }
  }
}

// The same, though one box may have another style.
pub spec fn are_same_but_for_style(a: Nodes, b: Nodes, restyled: NodeId?) -> Bool {
  every id: NodeId {
    a.has(id) == b.has(id)
      and if a.has(id) {
        (restyled == id or a.at(id).style == b.at(id).style)
          and have_same_links_and_widget(a.at(id), b.at(id))
      }
  }
}

spec fn are_same_box(a: Node, b: Node) -> Bool {
  a.style == b.style and have_same_links_and_widget(a, b)
}

spec fn have_same_links_and_widget(a: Node, b: Node) -> Bool {
  a.parent == b.parent and a.children == b.children and a.content?.widget == b.content?.widget
}

pub spec fn differ_only_at(a: Nodes, b: Nodes, id: NodeId) -> Bool {
  a.has(id) and b.has(id) and every other: NodeId {
    if other != id and a.has(other) and b.has(other) { identical(a.at(other), b.at(other)) }
  }
}

// Each box that's measured in `a` is measured in `b`.
pub spec fn stay_measured(a: Nodes, b: Nodes) -> Bool {
  every id: NodeId {
    if a.has(id) and b.has(id) and a.at(id).inner_widths is not none {
      b.at(id).inner_widths is not none
    }
  }
}

// Each member that had been measured still has the same widths of its own.
pub spec fn keeps_own_widths(before: Nodes, after: Nodes) -> Bool {
  every id: NodeId {
    if before.has(id)
        and after.has(id)
        and before.at(id).style.is_member()
        and before.at(id).inner_widths is not none {
      after.at(id).inner_widths == before.at(id).inner_widths
    }
  }
}

// The same, and no box has gained or lost a group's width, or been given another.
pub spec fn keeps_members(before: Nodes, after: Nodes) -> Bool {
  keeps_own_widths(before, after) and every id: NodeId {
    if before.has(id) and after.has(id) { after.at(id).group_width == before.at(id).group_width }
  }
}

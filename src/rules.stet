// The rules that every box of a layout keeps, however deeply it's nested.

part proofs/rules

import ./arrange { fit_across, fit_down }
import ./baselines { baseline_in, has_first_text, has_text, is_by_baseline }
import ./child { Child }
import ./line { Extent }
import ./nesting { is_within }
import ./node { Node, NodeId, Nodes }
import ./placement { Placement, box_count, spans_down }
import ./sizes { least_length }
import ./sound { children_fit, is_sound }
import ./style { Sizing, Style }
import ./wrap

pub spec fn keeps_rules(box: Placement) -> Bool {
  opaque

  keeps_limits(box)
    and holds_children(box)
    and holds_content(box)
    and reports_overflow(box)
    and shares_room(box)
    and fills_row(box)
    and keeps_lines_whole(box)
    and levels_text(box)
    and keeps_text_in_sight(box)
}

// The box isn't below its minimum or past its maximum, and its inside was fitted to this width.
// A member has its group's width, and `keep_groups` says when that may be past its maximum.
pub spec fn keeps_limits(box: Placement) -> Bool {
  style = box.node.style
  widths = box.node.inner_widths else return false
  fit = box.node.fit else return false
  fit.width == box.width
    and match box.node.group_width {
      some(width) =>
        style.width_group != 0 and box.width == width and width >= sizes.own_minimum(style, widths)
      none => is_allowed(box.width, style.width, style.padding.left + style.padding.right, widths)
    }
    and is_allowed(box.height, style.height, style.padding.top + style.padding.bottom, fit.heights)
}

spec fn is_allowed(length: Int, sizing: Sizing, padding: Int, inner: Extent) -> Bool {
  least = least_length(sizing, padding, inner)
  least <= length <= max(least, sizing.max else length)
}

// Neither the box nor any around it is hidden. It shows all of its children that aren't, in order,
// and those are the only ones that `keeps_rules` gives room or a gap.
pub spec fn keeps_hiding(nodes: Nodes, box: Placement) -> Bool {
  opaque

  is_shown(nodes, box.id)
    and sound.shows_children(box.node)
    and sound.shows_unhidden(nodes, box.node)
}

spec fn is_shown(nodes: Nodes, id: NodeId) -> Bool {
  opaque

  every outer: NodeId {
    if nodes.has(outer) and is_within(nodes, id, outer) { not nodes.at(outer).style.hidden }
  }
}

// The members of a group have the same width. That's only past one's maximum if it's the minimum of
// one of them.
pub spec fn keep_groups(nodes: Nodes, boxes: [Placement]) -> Bool {
  opaque

  every box in boxes {
    group = box.node.style.width_group
    if group != 0 {
      (every other in boxes {
        if other.node.style.width_group == group { other.width == box.width }
      })
        and (box.width <= (box.node.style.width.max else box.width)
          or is_a_minimum(nodes, group, box.width))
    }
  }
}

pub spec fn is_a_minimum(nodes: Nodes, group: Int, width: Int) -> Bool {
  any id: NodeId {
    nodes.has(id)
      and nodes.at(id).style.width_group == group
      and nodes.at(id).inner_widths is some(inner)
      and sizes.own_minimum(nodes.at(id).style, inner) == width
  }
}

// Every child is inside the box's padding, apart from the overflow, and off all the others.
spec fn holds_children(box: Placement) -> Bool {
  every j in 0..box.node.shown().size {
    box.child(j) is some(child) and is_inside(child, box) and every i in 0..j {
      box.child(i) is some(earlier) and comes_before(earlier, child)
    }
  }
}

spec fn is_inside(child: Placement, box: Placement) -> Bool {
  box.inner_x() <= child.x
    and box.inner_y() <= child.y
    and child.x + child.width <= box.inner_x() + room_across(box)
    and child.y + child.height <= box.inner_y() + room_down(box)
}

spec fn comes_before(a: Placement, b: Placement) -> Bool {
  a.x + a.width <= b.x or a.y + a.height <= b.y
}

spec fn room_across(box: Placement) -> Int { box.inner_width() + box.overflow_right() }
spec fn room_down(box: Placement) -> Int { box.inner_height() + box.overflow_bottom() }

// Content overflows by just what the caller said it needs, at the width that it's given.
spec fn holds_content(box: Placement) -> Bool {
  content = box.node.content else return true
  widths = content.known_widths else return false
  known = content.known_height else return false
  box.overflow_right() == max(widths.min - box.inner_width(), 0)
    and known.width == room_across(box)
    and box.overflow_bottom() == max(known.answer.height - box.inner_height(), 0)
}

// Only a box that clips has any overflow, and then one of its children really reaches that far.
spec fn reports_overflow(box: Placement) -> Bool {
  count = box.node.shown().size
  is_content = box.node.content is not none
  reaches_right = any i in 0..count {
    box.child(i) is some(child) and child.x + child.width == box.inner_x() + room_across(box)
  }

  reaches_down = any i in 0..count {
    box.child(i) is some(child) and child.y + child.height == box.inner_y() + room_down(box)
  }

  (box.overflow_right() == 0 or (box.node.style.width.clips and (is_content or reaches_right)))
    and (box.overflow_bottom() == 0
      or (box.node.style.height.clips and (is_content or reaches_down)))
}

// Each line is shared by weight, is filled exactly if it can be, and keeps its gaps.
spec fn shares_room(box: Placement) -> Bool {
  node = box.node
  fit = node.fit else return false
  downs = spans_down(node, box.height)
  node.shown().size == 0
    or (fit_across(node.style, node.measured_from, fit.across, room_across(box))
      and fit_down(node.style, fit.children, fit.across.lines, downs, room_down(box)))
}

// One child that can grow without limit is enough to fill a row. A member can't grow.
spec fn fills_row(box: Placement) -> Bool {
  node = box.node
  fit = node.fit else return false
  can_fill = any child in node.fitted_from {
    child.style.grow > 0 and child.style.width.max is none and child.style.width_group == 0
  }

  gaps = node.style.gap * (node.shown().size - 1)
  if node.style.flow is :row and can_fill {
    fit.across.spans.map(span => span.length).sum() + gaps == room_across(box)
  }
}

// A wrapping row that's a view squashes nothing. `reports_overflow` covers what it then cuts off.
spec fn keeps_lines_whole(box: Placement) -> Bool {
  if box.node.style.flow is :wrapping_row and box.node.style.height.clips {
    every i in 0..box.node.shown().size {
      box.child(i) is some(child) and child.height >= sizes.natural_height(child.node)
    }
  }
}

// On each line of a row, the children that are aligned by their baselines have the same one.
spec fn levels_text(box: Placement) -> Bool {
  fit = box.node.fit else return false
  box.node.style.flow is :column or every run in fit.across.lines {
    every j in run.start..run.end {
      every i in run.start..j {
        if box.child(i) is some(a)
            and box.child(j) is some(b)
            and is_by_baseline(a.node, box.node.style)
            and is_by_baseline(b.node, box.node.style) {
          baseline(a) == baseline(b)
        }
      }
    }
  }
}

// A row never lines anything up with a baseline that's below the bottom edge of a view or a frame
// in it.
spec fn keeps_text_in_sight(box: Placement) -> Bool {
  every i in 0..box.node.shown().size {
    if box.child(i) is some(child)
        and baselines.is_view_or_frame(child.node)
        and is_by_baseline(child.node, box.node.style) {
      baseline(child) <= child.y + child.height
    }
  }
}

spec fn baseline(box: Placement) -> Int { box.y + baseline_in(box.node, box.height) }

// That baseline is where the first text inside the box is really drawn, or else its bottom edge.
// `are_fitted_for` says that a box needs its text if a row aligns it, or one around it, by
// baseline.
pub proof fn baseline_is_first_text(nodes: Nodes, box: Placement) {
  spec children = box.node.fitted_from

  require is_sound(nodes) and box.is_in(nodes) and keeps_rules(box)
  require box.node.fit?.needs_text == true

  claim if box.node.content?.known_height?.answer.baseline is some(offset) {
    baseline(box) == box.inner_y() + offset and box.node.fit?.first_text == some(:own(offset))
  } else if any child in children { has_text(child) } {
    box.node.fit?.first_text is not none and any j in 0..children.size {
      has_first_text(box.node.style, box.node.fit?.across.lines else [], children, j)
        and box.child(j) is some(first)
        and baseline(box) == baseline(first)
    }
  } else {
    not has_text(box.node) and baseline(box) == box.y + box.height
  }

  if box.node.fit?.first_text is some(:in_child(index)) {
    baselines.text_is_in_child(box.node, index, box.height)
  }
}

// Specifies which text a box is aligned by, and where that is. first_text.stet finds it.

import ./line { Span }
import ./node { Node }
import ./placement { spans_down }
import ./sizes { natural_height }
import ./sound { children_fit, is_worked_out }
import ./style { Style }
import ./wrap { Run, breaks_between }

// The box clips its height, or shows one that does inside it, at any depth.
pub spec fn is_view_or_frame(node: Node) -> Bool {
  node.style.height.clips or any_view_in(node.fitted_from)
}

pub spec fn any_view_in(boxes: [Node]) -> Bool {
  opaque

  any box in boxes { box.style.height.clips or any_view_in(box.fitted_from) }
}

// A view or a frame has no text if, at its natural height, its baseline is below its bottom edge.
pub spec fn has_text(node: Node) -> Bool {
  node.fit?.first_text is not none
    and not (is_view_or_frame(node) and natural_baseline(node) > natural_height(node))
}

pub spec fn natural_baseline(node: Node) -> Int { baseline_in(node, natural_height(node)) }

pub spec fn asks_for_baseline(child: Style, parent: Style) -> Bool {
  parent.flow is not :column and (child.align_self else parent.align) is :baseline
}

// A view or a frame with no text is aligned to the start instead.
pub spec fn is_by_baseline(child: Node, parent: Style) -> Bool {
  asks_for_baseline(child.style, parent) and (has_text(child) or not is_view_or_frame(child))
}

// A box takes its baseline from this child. Of two children with text, the earlier one wins, unless
// they're on one line of a row and only the later one is aligned by baseline.
pub spec fn has_first_text(style: Style, lines: [Run], children: [Node], index: Int) -> Bool {
  0 <= index < children.size and has_text(children[index]) and every i, other in children {
    is_aligned = is_by_baseline(children[index], style)
    if i < index and has_text(other) {
      is_aligned and not is_by_baseline(other, style) and not breaks_between(lines, i, index)
    } else if i > index and has_text(other) {
      is_aligned or not is_by_baseline(other, style) or breaks_between(lines, index, i)
    }
  }
}

// The box is content, or a column that's justified to the start. In that, no child before the one
// with the first text has a grow or a shrink, and that one is content or has neither.
pub spec fn has_fixed_text(node: Node) -> Bool {
  children = node.fitted_from
  match node.fit?.first_text {
    none => false
    some(:own(_)) => true
    some(:in_child(index)) => node.style.flow is :column
      and node.style.justify is :start
      and index < children.size
      and (every i in 0..index { has_no_weights(children[i].style) })
      and (children[index].fit?.first_text is some(:own(_))
        or has_no_weights(children[index].style))
  }
}

spec fn has_no_weights(style: Style) -> Bool { style.grow == 0 and style.shrink == 0 }

// Returns how far the first text in a box is below its top, however deeply that text is nested, if
// the box is `height` tall. With no text, that's its bottom edge. Fixed text is found without the
// height, and `text_is_in_child` proves that this comes to the same.
pub spec fn baseline_in(node: Node, height: Int) -> Int {
  match node.fit?.first_text {
    none => height
    some(:own(offset)) => node.style.padding.top + offset
    some(:in_child(index)) if has_fixed_text(node) => {
      child = node.fitted_from[index]
      node.style.padding.top + fixed_start(node, index) + baseline_in(child, natural_height(child))
    }
    some(:in_child(index)) => {
      spans = spans_down(node, height)
      if index >= min(spans.size, node.fitted_from.size) { return 0 }
      node.style.padding.top
        + spans[index].start
        + baseline_in(node.fitted_from[index], spans[index].length)
    }
  }
}

// Returns where a child of a column starts, if those before it are packed at their natural heights.
pub spec fn fixed_start(node: Node, index: Int) -> Int {
  if not 0 < index <= node.fitted_from.size { return 0 }
  fixed_start(node, index - 1) + natural_height(node.fitted_from[index - 1]) + node.style.gap
}

// Fixed text is where the box's children put it, at any height.
pub proof fn text_is_in_child(node: Node, index: Size, height: Int) {
  spec spans = spans_down(node, height)

  require is_worked_out(node) and node.fit?.first_text is some(:in_child(own)) and own == index
  require spans.size > 0

  claim index < spans.size and index < node.fitted_from.size
  claim baseline_in(node, height)
    == node.style.padding.top
      + spans[index].start
      + baseline_in(node.fitted_from[index], spans[index].length)

  fit = node.fit else return
  widths = node.inner_widths else return
  children_fit(node, fit, widths, height)
  if has_fixed_text(node) { starts_are_fixed(node, spans, index) }
}

proof fn starts_are_fixed(node: Node, spans: [Span], index: Int) {
  require 0 <= index < spans.size and spans.size == node.fitted_from.size
  require line.are_packed(spans, node.style.gap)
  require every i in 0..index { spans[i].length == natural_height(node.fitted_from[i]) }
  claim spans[index].start == fixed_start(node, index)

  if index > 0 { starts_are_fixed(node, spans, index - 1) }
}

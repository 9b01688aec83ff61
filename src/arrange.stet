// Arranges one box's children. Nothing here reads the tree, so each answer depends only on the
// arguments.

import ./child { Child, are_inside, items, reach }
import ./line {
  Extent, Span, are_in_order, are_packed, keep_rigid_lengths, largest, least_along, share_line,
}
import ./row
import ./style { Style }
import ./wrap { Run, are_ascending, are_full_lines, covers }

// Where a box's children go from left to right.
pub data Across {
  spans: List<Span>,
  // Which children are on each line of a row. A column has no lines.
  lines: List<Run> = [],
}

// Returns the least room that the children need from left to right.
pub spec fn least_width(style: Style, children: [Child]) -> Int {
  match style.flow {
    :column => largest(children.map(child => child.item.limits.min))
    :row => least_along(children.map(child => child.item), style.gap)
    :wrapping_row => largest(children.map(child => child.item.shortest()))
  }
}

// The rules for where children go from left to right. If they have only the room that they need,
// they use all of it. A wrapping row breaks its lines at that room.
pub spec fn fit_across(style: Style, children: [Child], across: Across, room: Int) -> Bool {
  are_inside(children, across.spans, room)
    and (room > least_width(style, children) or reach(across.spans, room))
    and (style.flow is :column
      or row.shares_lines(children.map(child => child.item), across, room, style.gap))
    and (style.flow is not :row or across.lines.size == 1)
    and (style.flow is not :wrapping_row
      or are_full_lines(children.map(child => child.item), across.lines, room, style.gap))
}

// Returns how wide the children are together.
pub fn widths(style: Style, children: [Child]) -> Extent {
  claim result.min == least_width(style, children)

  match style.flow {
    :column => line.extent_across(items(children))
    :row => line.extent_along(items(children), style.gap)
    :wrapping_row => Extent {
      min: children.map(child => child.item.shortest()).max() else 0,
      natural: line.extent_along(items(children), style.gap).natural,
    }
  }
}

pub fn divide_width(style: Style, children: [Child], room: Int) -> Across {
  claim result.spans.size == children.size and are_ascending(result.lines)
  claim if room >= least_width(style, children) { fit_across(style, children, result, room) }

  match style.flow {
    :column => Across {
      spans: children.map(child => line.lay_across(child.item.limits, room, child.align)),
    }
    :row | :wrapping_row => row.divide_width(style, items(children), room)
  }
}

// Returns the least room that the children need from top to bottom.
pub spec fn least_height(style: Style, children: [Child], lines: [Run]) -> Int {
  if style.flow is :column {
    least_along(children.map(child => child.item), style.gap)
  } else if style.scrolls_lines() {
    row.natural_height(children, lines, style.line_gap)
  } else {
    row.least_height(children, lines, style.line_gap)
  }
}

pub spec fn natural_height(style: Style, children: [Child], lines: [Run]) -> Int {
  if style.flow is :column {
    line.natural_along(children.map(child => child.item), style.gap)
  } else {
    row.natural_height(children, lines, style.line_gap)
  }
}

// How the children give way when they have less than their natural height, and not otherwise.
pub spec fn follow_room(
  style: Style,
  children: [Child],
  lines: [Run],
  spans: [Span],
  room: Int,
) -> Bool {
  opaque

  if style.flow is :column {
    line.follow_space(children.map(child => child.item), spans, room, style.gap)
  } else {
    row.follow_room(children, spans, room, row.natural_height(children, lines, style.line_gap))
  }
}

// The rules for where children go from top to bottom. If they have only the room that they need,
// they use all of it.
pub spec fn fit_down(
  style: Style,
  children: [Child],
  lines: [Run],
  spans: [Span],
  room: Int,
) -> Bool {
  are_inside(children, spans, room)
    and (room > least_height(style, children, lines) or reach(spans, room))
    and if style.flow is :column {
      are_in_order(spans, style.gap)
        and share_line(children.map(child => child.item), spans, room, style.gap)
        and keep_rigid_lengths(children.map(child => child.item), spans)
        and (style.justify is not :start or are_packed(spans, style.gap))
    } else {
      row.are_in_lines(children, lines, spans, style.line_gap)
    }
}

// Returns how tall the children are together.
pub fn heights(style: Style, children: [Child], lines: [Run]) -> Extent {
  claim result.min == least_height(style, children, lines)
  claim result.natural == natural_height(style, children, lines)

  if style.flow is :column { return line.extent_along(items(children), style.gap) }

  heights = row.heights(children, lines, style.line_gap)
  if style.scrolls_lines() { Extent { ..heights, min: heights.natural } } else { heights }
}

// Returns how much height a child would like to have from its top down. In a column, that includes
// the children after it.
pub fn natural_height_from(style: Style, children: [Child], index: Size) -> Int {
  claim result
    == if style.flow is :column {
      line.natural_along(children.map(child => child.item)[index..], style.gap)
    } else {
      children[index].item.limits.natural()
    }

  if style.flow is not :column { return children[index].item.limits.natural() }
  line.extent_along(items(children[index..]), style.gap).natural
}

// Returns where each child goes from top to bottom.
pub fn divide_height(style: Style, children: [Child], lines: [Run], room: Int) -> List<Span> {
  claim if room >= least_height(style, children, lines)
      and (style.flow is :column or covers(lines, children.size)) {
    fit_down(style, children, lines, result, room)
      and follow_room(style, children, lines, result, room)
  }

  match style.flow {
    :column => line.lay_along(items(children), room, style.gap, style.justify)
    :row | :wrapping_row => row.divide_height(children, lines, room, style.line_gap)
  }
}

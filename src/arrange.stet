// Arranges one box's children. Nothing here reads the tree, so each answer depends only on the
// arguments.

import ./child { Child, items }
import ./line { Extent, Span }
import ./row
import ./style { Style }
import ./wrap { Run }

// Where a box's children go from left to right.
pub data Across {
  spans: List<Span>,
  // Which children are on each line of a row. A column has no lines.
  lines: List<Run> = [],
}

// Returns how wide the children are together.
pub fn widths(style: Style, children: [Child]) -> Extent {
  match style.flow {
    :column => line.extent_across(items(children))
    :row => line.extent_along(items(children), style.gap)
    :wrapping_row => Extent {
      min: children.map(child => child.item.shortest()).max() else 0,
      natural: line.extent_along(items(children), style.gap).natural,
    }
  }
}

pub fn divide_width(style: Style, children: [Child], room: Int) -> Across {
  match style.flow {
    :column => Across {
      spans: children.map(child => line.lay_across(child.item.limits, room, child.align)),
    }
    :row | :wrapping_row => row.divide_width(style, items(children), room)
  }
}

// Returns how tall the children are together.
pub fn heights(style: Style, children: [Child], lines: [Run]) -> Extent {
  match style.flow {
    :column => line.extent_along(items(children), style.gap)
    :row | :wrapping_row => row.heights(children, lines, style.line_gap)
  }
}

// Returns where each child goes from top to bottom.
pub fn divide_height(style: Style, children: [Child], lines: [Run], room: Int) -> List<Span> {
  match style.flow {
    :column => line.lay_along(items(children), room, style.gap, style.justify)
    :row | :wrapping_row => row.divide_height(children, lines, room, style.line_gap)
  }
}

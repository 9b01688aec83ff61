// Arranges a row's children in lines. A row that doesn't wrap is the same, with a single line.

import ./line { Extent, Span }
import ./node { Fit, Node, Nodes }
import ./share { Item, Limits }
import ./widths
import ./wrap { Run, wrap }

// Breaks the row into lines, and shares the width of each.
pub fn divide_width(nodes: Nodes, row: Node, width: Int) -> Fit {
  room = row.room_across(width)
  items = widths.items(nodes, row)
  lines: List<Run> = if row.style.flow is :wrapping_row {
    wrap(items, room, row.style.gap)
  } else {
    [Run { start: 0, end: items.size }]
  }

  spans = lines.flat_map(run => {
    line.lay_along(items[run.start..run.end], room, row.style.gap, row.style.justify)
  })

  Fit { width, spans, lines }
}

// Returns how tall these lines are together.
pub fn heights(nodes: Nodes, row: Node, lines: [Run]) -> Extent {
  line.extent_along(lines.map(run => line_item(nodes, row, run)), row.style.line_gap)
}

// Shares `room` among the lines, and returns where each child goes from top to bottom.
pub fn divide_height(nodes: Nodes, row: Node, room: Int) -> List<Span> {
  lines = row.fitted().lines
  bands =
    line.lay_along(lines.map(run => line_item(nodes, row, run)), room, row.style.line_gap, :start)

  var spans = List<Span>()
  for i, run in lines {
    for id in row.children[run.start..run.end] {
      child = nodes.at(id)
      span = line.lay_across(child.height_limits(), bands[i].length, row.align_of(child))
      spans.push(Span { ..span, start: bands[i].start + span.start })
    }
  }

  spans
}

// Every line has the same weight, so a single one takes the row's whole height.
fn line_item(nodes: Nodes, row: Node, run: Run) -> Item {
  children =
    row.children[run.start..run.end].map(id => Item { limits: nodes.at(id).height_limits() })
  extent = line.extent_across(children)
  Item { limits: Limits { min: extent.min, preferred: extent.natural }, grow: 1, shrink: 1 }
}

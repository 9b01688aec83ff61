// Arranges a row's children in lines. A row that doesn't wrap is the same, with a single line.

import ./line { Extent, Span }
import ./node { Fit, Node, Nodes }
import ./share { Item, Limits }
import ./widths
import ./wrap { Run, wrap }

// Breaks the row into lines, and shares the width of each.
pub fn divide_width(nodes: Nodes, row: Node, width: Int) -> Fit {
  room = row.room_across(width)
  items = widths.items(nodes, row)
  lines: List<Run> = if row.style.flow is :wrapping_row {
    wrap(items, room, row.style.gap)
  } else {
    [Run { start: 0, end: items.size }]
  }

  spans = lines.flat_map(run => {
    line.lay_along(items[run.start..run.end], room, row.style.gap, row.style.justify)
  })

  Fit { width, spans, lines }
}

// Returns how tall the lines are together.
pub fn heights(nodes: Nodes, row: Node, fit: Fit) -> Extent {
  line.extent_along(line_items(nodes, row, fit), row.style.line_gap)
}

// Shares `room` among the lines, and returns where each child goes from top to bottom.
pub fn divide_height(nodes: Nodes, row: Node, room: Int) -> List<Span> {
  fit = row.fitted()
  bands = line.lay_along(line_items(nodes, row, fit), room, row.style.line_gap, :start)

  var spans = List<Span>()
  for number, run in fit.lines {
    band = bands[number]
    level = line_baseline(fit, run)
    for i in run.start..run.end {
      child = nodes.at(row.children[i])
      span = if fit.baselines[i] is some(baseline) {
        on_baseline(child, baseline, level)
      } else {
        line.lay_across(child.height_limits(), band.length, row.align_of(child))
      }

      spans.push(Span { ..span, start: band.start + span.start })
    }
  }

  spans
}

// Every line has the same weight, so a single one takes the row's whole height.
fn line_items(nodes: Nodes, row: Node, fit: Fit) -> List<Item> {
  fit.lines.map(run => Item { limits: line_limits(nodes, row, fit, run), grow: 1, shrink: 1 })
}

fn line_limits(nodes: Nodes, row: Node, fit: Fit, run: Run) -> Limits {
  level = line_baseline(fit, run)
  var least = 0, preferred = 0
  for i in run.start..run.end {
    child = nodes.at(row.children[i])
    needs = if fit.baselines[i] is some(baseline) {
      Limits { min: on_baseline(child, baseline, level).end() }
    } else {
      child.height_limits()
    }

    least = max(least, needs.min)
    preferred = max(preferred, needs.natural())
  }

  Limits { min: least, preferred }
}

// Returns how far a line's baseline is below its top.
fn line_baseline(fit: Fit, run: Run) -> Int {
  var level = 0
  for baseline in fit.baselines[run.start..run.end] { level = max(level, baseline else 0) }
  level
}

// Returns where a child goes in its line, so that its baseline is `level` below the line's top.
fn on_baseline(child: Node, baseline: Int, level: Int) -> Span {
  Span { start: level - baseline, length: child.height_limits().natural() }
}

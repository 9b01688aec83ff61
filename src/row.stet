// Arranges a row's children in lines. A row that doesn't wrap is the same, with a single line.

import ./arrange { Across }
import ./child { Child }
import ./line { Extent, Span }
import ./share { Item, Limits }
import ./style { Style }
import ./wrap { Run, wrap }

// Breaks the row into lines, and shares the width of each.
pub fn divide_width(style: Style, items: [Item], room: Int) -> Across {
  lines: List<Run> = if style.flow is :wrapping_row {
    wrap(items, room, style.gap)
  } else {
    [Run { start: 0, end: items.size }]
  }

  spans = lines.flat_map(run => {
    line.lay_along(items[run.start..run.end], room, style.gap, style.justify)
  })

  Across { spans, lines }
}

// Returns how tall the lines are together.
pub fn heights(children: [Child], lines: [Run], line_gap: Size) -> Extent {
  line.extent_along(line_items(children, lines), line_gap)
}

// Shares `room` among the lines, and returns where each child goes from top to bottom.
pub fn divide_height(children: [Child], lines: [Run], room: Int, line_gap: Size) -> List<Span> {
  bands = line.lay_along(line_items(children, lines), room, line_gap, :start)

  var spans = List<Span>()
  for number, run in lines {
    lay_in_band(children[run.start..run.end], bands[number], edit spans)
  }

  spans
}

// Adds where each child of one line goes from top to bottom, if the line is at `band`.
fn lay_in_band(children: [Child], band: Span, edit spans: List<Span>) {
  level = line_baseline(children)
  for child in children {
    span = if child.baseline is some(baseline) {
      on_baseline(child, baseline, level)
    } else {
      line.lay_across(child.item.limits, band.length, child.align)
    }

    spans.push(Span { ..span, start: band.start + span.start })
  }
}

// Every line has the same weight, so a single one takes the row's whole height.
fn line_items(children: [Child], lines: [Run]) -> List<Item> {
  lines.map(run => Item { limits: line_limits(children[run.start..run.end]), grow: 1, shrink: 1 })
}

fn line_limits(children: [Child]) -> Limits {
  level = line_baseline(children)
  var least = 0, preferred = 0
  for child in children {
    needs = if child.baseline is some(baseline) {
      Limits { min: on_baseline(child, baseline, level).end() }
    } else {
      child.item.limits
    }

    least = max(least, needs.min)
    preferred = max(preferred, needs.natural())
  }

  Limits { min: least, preferred }
}

// Returns how far a line's baseline is below its top.
fn line_baseline(children: [Child]) -> Int {
  var level = 0
  for child in children { level = max(level, child.baseline else 0) }
  level
}

// Returns where a child goes in its line, so that its baseline is `level` below the line's top.
fn on_baseline(child: Child, baseline: Int, level: Int) -> Span {
  Span { start: level - baseline, length: child.item.limits.natural() }
}

// Arranges a row's children in lines. A row that doesn't wrap is the same, with a single line.

import ./arrange { Across }
import ./child { Child }
import ./line { Extent, Span, least_along, share_line }
import ./share { Item, Limits }
import ./style { Style }
import ./wrap { Run, breaks_between, covers, wrap }

// The children on each line are in order with the gap between them, and share its width.
pub spec fn shares_lines(items: [Item], across: Across, room: Int, gap: Int) -> Bool {
  Across { spans, lines } = across
  spans.size == items.size
    and covers(lines, items.size)
    and are_apart(spans, lines, gap)
    and every run in lines {
      share_line(items[run.start..run.end], spans[run.start..run.end], room, gap)
    }
}

spec fn are_apart(spans: [Span], lines: [Run], gap: Int) -> Bool {
  every j in 0..spans.size {
    every i in 0..j {
      spans[i].edge() + gap <= spans[j].start or breaks_between(lines, i, j)
    }
  }
}

// Breaks the row into lines, and shares the width of each.
pub fn divide_width(style: Style, items: [Item], room: Int) -> Across {
  spec is_wrapping = style.flow is :wrapping_row
  spec fits = if is_wrapping {
    room >= 0 and every item in items { item.shortest() <= room }
  } else {
    least_along(items, style.gap) <= room
  }

  claim is_wrapping or result.lines.size == 1
  claim if fits {
    shares_lines(items, result, room, style.gap) and every i, span in result.spans {
      items[i].limits.allows(span.length) and 0 <= span.start and span.edge() <= room
    }
  }

  claim if fits
      and items.size > 0
      and (if is_wrapping {
        any item in items { item.shortest() == room }
      } else {
        least_along(items, style.gap) == room
      }) {
    any span in result.spans { span.edge() == room }
  }

  lines: List<Run> = if style.flow is :wrapping_row {
    wrap(items, room, style.gap)
  } else {
    [Run { start: 0, end: items.size }]
  }

  prove covers(lines, items.size)
  prove if fits {
    every run in lines { least_along(items[run.start..run.end], style.gap) <= room }
  }

  var spans = List<Span>()
  for number, run in lines {
    invariant spans.size == if number == 0 { 0 } else { lines[number - 1].end }
    invariant are_apart(spans, lines, style.gap)
    invariant if fits {
      every i, span in spans {
        items[i].limits.allows(span.length)
          and 0 <= span.start
          and span.edge() <= room
          and span.length >= items[i].shortest()
      }
    }

    invariant if fits
        and not is_wrapping
        and number > 0
        and items.size > 0
        and least_along(items, style.gap) == room {
      spans[items.size - 1].edge() == room
    }

    invariant every done in lines[..number] {
      done.end <= spans.size
        and if fits {
          share_line(items[done.start..done.end], spans[done.start..done.end], room, style.gap)
        }
    }

    spans.append(line.lay_along(items[run.start..run.end], room, style.gap, style.justify))
  }

  Across { spans, lines }
}

// Returns how tall the lines are together.
pub fn heights(children: [Child], lines: [Run], line_gap: Size) -> Extent {
  line.extent_along(line_items(children, lines), line_gap)
}

// Shares `room` among the lines, and returns where each child goes from top to bottom.
pub fn divide_height(children: [Child], lines: [Run], room: Int, line_gap: Size) -> List<Span> {
  bands = line.lay_along(line_items(children, lines), room, line_gap, :start)

  var spans = List<Span>()
  for number, run in lines {
    lay_in_band(children[run.start..run.end], bands[number], edit spans)
  }

  spans
}

// Adds where each child of one line goes from top to bottom, if the line is at `band`.
fn lay_in_band(children: [Child], band: Span, edit spans: List<Span>) {
  level = line_baseline(children)
  for child in children {
    span = if child.baseline is some(baseline) {
      on_baseline(child, baseline, level)
    } else {
      line.lay_across(child.item.limits, band.length, child.align)
    }

    spans.push(Span { ..span, start: band.start + span.start })
  }
}

// Every line has the same weight, so a single one takes the row's whole height.
fn line_items(children: [Child], lines: [Run]) -> List<Item> {
  lines.map(run => Item { limits: line_limits(children[run.start..run.end]), grow: 1, shrink: 1 })
}

fn line_limits(children: [Child]) -> Limits {
  level = line_baseline(children)
  var least = 0, preferred = 0
  for child in children {
    needs = if child.baseline is some(baseline) {
      Limits { min: on_baseline(child, baseline, level).end() }
    } else {
      child.item.limits
    }

    least = max(least, needs.min)
    preferred = max(preferred, needs.natural())
  }

  Limits { min: least, preferred }
}

// Returns how far a line's baseline is below its top.
fn line_baseline(children: [Child]) -> Int {
  var level = 0
  for child in children { level = max(level, child.baseline else 0) }
  level
}

// Returns where a child goes in its line, so that its baseline is `level` below the line's top.
fn on_baseline(child: Child, baseline: Int, level: Int) -> Span {
  Span { start: level - baseline, length: child.item.limits.natural() }
}

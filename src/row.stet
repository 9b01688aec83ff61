// Arranges a row's children in lines. A row that doesn't wrap is the same, with a single line.

part proofs/row

import ./arrange { Across }
import ./child { Child, are_inside, reach }
import ./line { Extent, Span, largest, least_along, share_line }
import ./share { Item, Limits }
import ./style { Style }
import ./wrap { Run, are_ascending, are_full_lines, breaks_between, covers, wrap }

// The children on each line are in order with the gap between them, and share its width.
pub spec fn shares_lines(items: [Item], across: Across, room: Int, gap: Int) -> Bool {
  Across { spans, lines } = across
  spans.size == items.size
    and covers(lines, items.size)
    and are_apart(spans, lines, gap)
    and every run in lines {
      share_line(items[run.start..run.end], spans[run.start..run.end], room, gap)
    }
}

spec fn are_apart(spans: [Span], lines: [Run], gap: Int) -> Bool {
  every j in 0..spans.size {
    every i in 0..j {
      spans[i].edge() + gap <= spans[j].start or breaks_between(lines, i, j)
    }
  }
}

// Breaks the row into lines, and shares the width of each.
pub fn divide_width(style: Style, items: [Item], room: Int) -> Across {
  spec is_wrapping = style.flow is :wrapping_row
  spec fits = if is_wrapping {
    room >= 0 and every item in items { item.shortest() <= room }
  } else {
    least_along(items, style.gap) <= room
  }

  claim result.spans.size == items.size
  claim is_wrapping or result.lines.size == 1
  claim are_ascending(result.lines)
  claim if is_wrapping { are_full_lines(items, result.lines, room, style.gap) }
  claim if fits {
    shares_lines(items, result, room, style.gap) and every i, span in result.spans {
      items[i].limits.allows(span.length) and 0 <= span.start and span.edge() <= room
    }
  }

  claim if fits
      and items.size > 0
      and (if is_wrapping {
        any item in items { item.shortest() == room }
      } else {
        least_along(items, style.gap) == room
      }) {
    any span in result.spans { span.edge() == room }
  }

  lines: List<Run> = if style.flow is :wrapping_row {
    wrap(items, room, style.gap)
  } else {
    [Run { start: 0, end: items.size }]
  }

  prove covers(lines, items.size)
  prove if fits {
    every run in lines { least_along(items[run.start..run.end], style.gap) <= room }
  }

  var spans = List<Span>()
  for number, run in lines {
    invariant spans.size == if number == 0 { 0 } else { lines[number - 1].end }
    invariant are_apart(spans, lines, style.gap)
    invariant if fits {
      every i, span in spans {
        items[i].limits.allows(span.length)
          and 0 <= span.start
          and span.edge() <= room
          and span.length >= items[i].shortest()
      }
    }

    invariant if fits
        and not is_wrapping
        and number > 0
        and items.size > 0
        and least_along(items, style.gap) == room {
      spans[items.size - 1].edge() == room
    }

    invariant every done in lines[..number] {
      done.end <= spans.size
        and if fits {
          share_line(items[done.start..done.end], spans[done.start..done.end], room, style.gap)
        }
    }

    spans.append(line.lay_along(items[run.start..run.end], room, style.gap, style.justify))
  }

  Across { spans, lines }
}

// Returns the least height of one line. A child that's aligned by its baseline is lowered until
// it's level with the one whose baseline is furthest from its top.
spec fn least_thickness(children: [Child]) -> Int {
  level = largest(children.map(child => child.baseline else 0))
  largest(children.map(child => least_depth(child, level)))
}

spec fn least_depth(child: Child, level: Int) -> Int {
  baseline = child.baseline else return child.item.limits.min
  level - baseline + least_on_baseline(child, baseline)
}

// A view stops at its minimum or its baseline, whichever leaves it taller. One whose text might
// move keeps its natural height, as any other box does.
spec fn least_on_baseline(child: Child, baseline: Int) -> Int {
  if child.can_shorten { max(child.item.limits.min, baseline) } else { child.item.limits.natural() }
}

spec fn is_allowed_on_baseline(child: Child, baseline: Int, length: Int) -> Bool {
  least_on_baseline(child, baseline) <= length <= child.item.limits.natural()
}

pub spec fn least_height(children: [Child], lines: [Run], line_gap: Int) -> Int {
  lines.sum(run => least_thickness(on_line(children, run))) + max(lines.size - 1, 0) * line_gap
}

spec fn natural_thickness(children: [Child]) -> Int {
  claim result >= least_thickness(children)

  level = largest(children.map(child => child.baseline else 0))
  largest(children.map(child => natural_depth(child, level)))
}

spec fn natural_depth(child: Child, level: Int) -> Int {
  level - (child.baseline else level) + child.item.limits.natural()
}

pub spec fn natural_height(children: [Child], lines: [Run], line_gap: Int) -> Int {
  claim result >= least_height(children, lines, line_gap)

  lines.sum(run => natural_thickness(on_line(children, run))) + max(lines.size - 1, 0) * line_gap
}

spec fn on_line(children: [Child], run: Run) -> [Child] {
  if run.start <= run.end <= children.size { children[run.start..run.end] } else { [] }
}

// Of the children from `start` up to `end`, those that are aligned by their baselines have heights
// that allow it, and their baselines are level.
pub spec fn are_level(children: [Child], spans: [Span], start: Int, end: Int) -> Bool {
  0 <= start and end <= spans.size <= children.size and every i in start..end {
    if children[i].baseline is some(own) {
      is_allowed_on_baseline(children[i], own, spans[i].length) and every j in start..end {
        if children[j].baseline is some(other) { spans[i].start + own == spans[j].start + other }
      }
    }
  }
}

// Each line's baselines are level, and all of its children are `line_gap` above all later ones.
pub spec fn are_in_lines(children: [Child], lines: [Run], spans: [Span], line_gap: Int) -> Bool {
  every run in lines {
    are_level(children, spans, run.start, run.end) and every j in run.end..spans.size {
      every i in 0..run.end { spans[i].edge() + line_gap <= spans[j].start }
    }
  }
}

// No child is squashed in the row's natural height or more. In less, none starts too late to have
// its natural height in that.
pub spec fn follow_room(children: [Child], spans: [Span], room: Int, natural: Int) -> Bool {
  spans.size == children.size and every i, child in children {
    wanted = child.item.limits.natural()
    (room < natural or spans[i].length >= wanted) and spans[i].start + wanted <= max(room, natural)
  }
}

// Returns how tall the lines are together.
pub fn heights(children: [Child], lines: [Run], line_gap: Size) -> Extent {
  claim result.min == least_height(children, lines, line_gap)
  claim result.natural == natural_height(children, lines, line_gap)

  line.extent_along(line_items(children, lines), line_gap)
}

// Shares `room` among the lines, and returns where each child goes from top to bottom.
pub fn divide_height(children: [Child], lines: [Run], room: Int, line_gap: Size) -> List<Span> {
  spec least = least_height(children, lines, line_gap)
  spec natural = natural_height(children, lines, line_gap)
  spec fits = room >= least and covers(lines, children.size)

  claim if fits {
    are_inside(children, result, room) and are_in_lines(children, lines, result, line_gap)
  }

  claim if fits and (room == least or room == natural) { reach(result, room) }
  claim if fits { follow_room(children, result, room, natural) }

  items = line_items(children, lines)
  bands = line.lay_along(items, room, line_gap, :start)
  proof bands_follow_room(items, bands, room, line_gap)
  prove line.natural_along(items, line_gap) == natural
  prove if fits and lines.size > 0 { items[0].grow > 0 and bands[lines.size - 1].edge() == room }

  var spans = List<Span>()
  for number, run in lines {
    invariant if fits {
      spans.size == if number == 0 { 0 } else { lines[number - 1].end }
    }

    invariant if fits { are_inside(children[..spans.size], spans, room) }
    invariant if fits and number > 0 {
      every span in spans { span.edge() <= bands[number - 1].edge() }
    }

    invariant if fits { are_in_lines(children, lines[..number], spans, line_gap) }
    invariant if fits { follow_room(children[..spans.size], spans, room, natural) }
    invariant if fits and (room == least or room == natural) and number > 0 {
      reach(spans, bands[number - 1].edge())
    }

    spec before = spans
    lay_in_band(children[run.start..run.end], bands[number], edit spans)
    proof {
      if fits {
        thickness = natural_thickness(children[run.start..run.end])
        prove items[number].limits.natural() == thickness
        line_follows_room(children, run, before, spans, bands[number], thickness, room, natural)
      }
    }
  }

  spans
}

// Adds where each child of one line goes from top to bottom, if the line is at `band`.
fn lay_in_band(children: [Child], band: Span, edit spans: List<Span>) {
  spec first = old spans.size

  claim spans.size == first + children.size and spans[..first] == old spans
  claim are_level(children, spans[first..], 0, children.size)
  claim every i, child in children { child.item.limits.allows(spans[first + i].length) }
  claim every span in spans[first..] { span.start >= band.start }
  claim if band.length >= least_thickness(children) {
    every span in spans[first..] { span.edge() <= band.edge() }
  }

  claim if band.length == least_thickness(children) { reach(spans[first..], band.edge()) }
  claim if band.length == natural_thickness(children) { reach(spans[first..], band.edge()) }
  claim follow_room(children, spans[first..], band.edge(), band.start + natural_thickness(children))

  level = line_baseline(children)
  for at, child in children {
    invariant spans.size == first + at and spans[..first] == old spans
    invariant every i in 0..at { is_in_band(children[i], spans[first + i], band, level) }

    span = if child.baseline is some(baseline) {
      on_baseline(child, baseline, level, band.length)
    } else {
      line.lay_across(child.item.limits, band.length, child.align)
    }

    spans.push(Span { ..span, start: band.start + span.start })
  }
}

spec fn is_in_band(child: Child, span: Span, band: Span, level: Int) -> Bool {
  natural = child.item.limits.natural()
  child.item.limits.allows(span.length)
    and span.start >= band.start
    and span.edge() >= band.start + least_depth(child, level)
    and (span.edge() <= band.edge() or least_depth(child, level) > band.length)
    and span.start + natural <= band.start + max(band.length, natural_depth(child, level))
    and (natural_depth(child, level) > band.length
      or (span.length >= natural and span.edge() >= band.start + natural_depth(child, level)))
    and if child.baseline is some(baseline) {
      span.start + baseline == band.start + level
        and is_allowed_on_baseline(child, baseline, span.length)
    }
}

// Every line has the same weight, so a single one takes the row's whole height.
fn line_items(children: [Child], lines: [Run]) -> List<Item> {
  claim result.size == lines.size
  claim every item in result { item.grow > 0 and item.limits.max is none }
  claim every i, run in lines {
    result[i].shortest() == least_thickness(on_line(children, run))
      and result[i].limits.natural() == natural_thickness(on_line(children, run))
  }

  lines.map(run => Item { limits: line_limits(children[run.start..run.end]), grow: 1, shrink: 1 })
}

fn line_limits(children: [Child]) -> Limits {
  claim result.min == least_thickness(children) and result.natural() == natural_thickness(children)
  claim result.max is none

  level = line_baseline(children)
  var least = 0, preferred = 0
  for at, child in children {
    invariant least == largest(children[..at].map(each => least_depth(each, level)))
    invariant preferred == largest(children[..at].map(each => natural_depth(each, level))) >= least

    needs = if child.baseline is some(baseline) {
      drop = level - baseline
      own = limits_on_baseline(child, baseline)
      Limits { min: drop + own.min, preferred: drop + own.preferred }
    } else {
      child.item.limits
    }

    least = max(least, needs.min)
    preferred = max(preferred, needs.natural())
  }

  Limits { min: least, preferred }
}

// Returns how far a line's baseline is below its top.
fn line_baseline(children: [Child]) -> Int {
  claim result == largest(children.map(child => child.baseline else 0))

  var level = 0
  for child in children { level = max(level, child.baseline else 0) }
  level
}

// Returns where a child goes in a line that's `space` thick, so that its baseline is `level` below
// the line's top.
fn on_baseline(child: Child, baseline: Int, level: Int, space: Int) -> Span {
  drop = level - baseline
  Span { start: drop, length: limits_on_baseline(child, baseline).nearest(space - drop) }
}

fn limits_on_baseline(child: Child, baseline: Int) -> Limits {
  natural = child.item.limits.natural()
  least = if child.can_shorten { max(child.item.limits.min, baseline) } else { natural }
  Limits { min: least, preferred: natural, max: natural }
}

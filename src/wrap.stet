// Breaks a row into lines.

import ./line { natural_along }
import ./share { Item }

// The items from `start` up to but not including `end`.
pub data Run { start: Size, end: Size }

// Each of `count` items is on exactly one line, in order.
pub spec fn covers(lines: [Run], count: Int) -> Bool {
  (if lines.size == 0 {
    count == 0
  } else {
    lines[0].start == 0 and lines[lines.size - 1].end == count
  })
    and (every i in 1..lines.size { lines[i - 1].end == lines[i].start })
    and every run in lines {
      run.end <= count and (run.start < run.end or (count == run.start == 0 and lines.size == 1))
    }
}

pub spec fn are_ascending(lines: [Run]) -> Bool {
  every j in 0..lines.size {
    every i in 0..j { lines[i].end <= lines[j].end }
  }
}

// A line ends after item `i`, and before item `j`.
pub spec fn breaks_between(lines: [Run], i: Int, j: Int) -> Bool {
  any run in lines { i < run.end <= j }
}

// Puts as many items on each line as fit at their natural widths. One that's wider than `space` has
// a line to itself.
pub fn wrap(items: [Item], space: Int, gap: Size) -> List<Run> {
  // Every item is on exactly one line, in order.
  claim result.is_empty() == items.is_empty()
  claim if result.size > 0 {
    result[0].start == 0 and result[result.size - 1].end == items.size
  }

  claim every i in 1..result.size { result[i - 1].end == result[i].start }
  claim are_full_lines(items, result, space, gap) and are_ascending(result)

  var runs = List<Run>(), start = 0
  while start < items.size {
    invariant if runs.size > 0 { runs[0].start == 0 and runs[runs.size - 1].end == start }

    run = line_from(items, start, space, gap)
    runs.push(run)
    start = run.end
  }

  runs
}

fn line_from(items: [Item], start: Size, space: Int, gap: Size) -> Run {
  require start < items.size
  claim result.start == start and is_full_line(items, result, space, gap)

  var end = start + 1, used = items[start].limits.natural()
  while end < items.size and used + gap + items[end].limits.natural() <= space {
    invariant start < end <= items.size and used == natural_along(items[start..end], gap)
    invariant end == start + 1 or used <= space

    used += gap + items[end].limits.natural()
    end += 1
  }

  Run { start, end }
}

pub spec fn are_full_lines(items: [Item], lines: [Run], space: Int, gap: Int) -> Bool {
  every run in lines { is_full_line(items, run, space, gap) }
}

// The line isn't empty, it's only too wide if it has one item, and the next item wouldn't fit.
spec fn is_full_line(items: [Item], run: Run, space: Int, gap: Int) -> Bool {
  run.start < run.end <= items.size
    and (run.end == run.start + 1 or natural_along(items[run.start..run.end], gap) <= space)
    and (run.end == items.size or natural_along(items[run.start..run.end + 1], gap) > space)
}

pub proof fn is_on_a_line(lines: [Run], count: Int, index: Int) {
  require covers(lines, count) and 0 <= index < count
  claim any run in lines { run.start <= index < run.end }
}

// Positions boxes along one line and across it. The line may be a row or a column.

part proofs/line

import ./share { Item, Limits, is_fair, share }

pub data Span { start: Int, length: Int }

// Returns where the span ends.
pub spec fn Span.edge(self) -> Int { @start + @length }

// Where the boxes of a line go if they can't grow enough to fill it. `space_between` widens the
// gaps, and leaves a single box at the start.
pub type Justify = start | center | end | space_between

// Where a box goes across its line. `stretch` makes it as thick as the line, within its limits.
// With `baseline`, a box in a row has its first line of text level with its neighbors'. In a
// column, that's the same as `start`. So it is for a box that clips its height, or shows one that
// does inside it, if it has no text or its baseline is below its bottom edge at its natural height.
// A box that's aligned by baseline keeps its natural height, unless it clips that and its text
// can't move. README.md says when that is.
pub type Align = stretch | start | center | end | baseline

// Returns the total of the gaps between `count` boxes.
pub fn gaps(count: Size, gap: Size) -> Int { max(count - 1, 0) * gap }

// The least that something needs in one direction, and what it would take if it had room. For
// text, those widths are its longest word and its whole length.
pub data Extent { min: Int, natural: Int }

// Returns the least space that a line of these items fits in.
pub spec fn least_along(items: [Item], gap: Int) -> Int {
  items.sum(item => item.shortest()) + max(items.size - 1, 0) * gap
}

// Returns the space that they take if none grows or shrinks.
pub spec fn natural_along(items: [Item], gap: Int) -> Int {
  items.sum(item => item.limits.natural()) + max(items.size - 1, 0) * gap
}

// Returns the largest of some lengths, or 0 if there are none.
pub spec fn largest(lengths: [Int]) -> Int {
  claim result >= 0 and every length in lengths { length <= result }
  claim result == 0 or any length in lengths { length == result }

  last = lengths.last() else return 0
  max(largest(lengths[..lengths.size - 1]), last)
}

// Returns how long a line of these items is.
pub fn extent_along(items: [Item], gap: Size) -> Extent {
  claim result.min == least_along(items, gap) and result.natural == natural_along(items, gap)

  Extent {
    min: items.sum(item => item.shortest()) + gaps(items.size, gap),
    natural: items.sum(item => item.limits.natural()) + gaps(items.size, gap),
  }
}

// Returns how thick a line is, given its items' limits across it.
pub fn extent_across(items: [Item]) -> Extent {
  claim result.min >= 0 and every item in items { item.limits.min <= result.min }
  claim result.min == 0 or any item in items { item.limits.min == result.min }

  var extent = Extent { min: 0, natural: 0 }
  for item in items {
    extent.min = max(extent.min, item.limits.min)
    extent.natural = max(extent.natural, item.limits.natural())
  }

  extent
}

// There's at least `gap` between each span and every later one.
pub spec fn are_in_order(spans: [Span], gap: Int) -> Bool {
  every j in 0..spans.size {
    every i in 0..j { spans[i].edge() + gap <= spans[j].start }
  }
}

// The first span is at the start, and there's just `gap` between each and the next.
pub spec fn are_packed(spans: [Span], gap: Int) -> Bool {
  (spans.size == 0 or spans[0].start == 0)
    and every i in 1..spans.size { spans[i - 1].edge() + gap == spans[i].start }
}

// An item with no weights has its natural length.
pub spec fn keep_rigid_lengths(items: [Item], spans: [Span]) -> Bool {
  spans.size == items.size and every i, item in items {
    if item.is_rigid() { spans[i].length == item.limits.natural() }
  }
}

// No item grows while another shrinks. Each starts soon enough for it and those after it to have
// their natural lengths, in the space or else in the line's natural length.
pub spec fn follow_space(items: [Item], spans: [Span], space: Int, gap: Int) -> Bool {
  opaque

  natural = natural_along(items, gap)
  spans.size == items.size and every i, item in items {
    (space < natural or spans[i].length >= item.limits.natural())
      and (space > natural or spans[i].length <= item.limits.natural())
      and spans[i].start + natural_along(items[i..], gap) <= max(space, natural)
  }
}

// The items share a line by weight. If they can grow to fill it, their lengths and the gaps add up
// to it exactly. Otherwise they've grown as far as they can.
pub spec fn share_line(items: [Item], spans: [Span], space: Int, gap: Int) -> Bool {
  opaque

  lengths = spans.map(span => span.length)
  room = space - gap * (items.size - 1)
  is_fair(items, lengths) and if items.size > 0 { lengths.sum() == used_room(items, room) }
}

// Returns how much of `room` the items take, if they grow as far as they may.
spec fn used_room(items: [Item], room: Int) -> Int {
  if items.any(item => item.grow > 0 and item.limits.max is none) { return room }
  fully_grown =
    items.sum(item => if item.grow > 0 { item.limits.max else 0 } else { item.limits.natural() })

  min(room, fully_grown)
}

// That's the total that `share` aims for.
proof fn used_room_is_shared(items: [Item], room: Int) {
  require Int.min_value() <= room <= Int.max_value()
  claim used_room(items, room) == min(room, items.sum(item => item.longest(room)))
}

// Shares `space` among the items, and puts them in order with at least `gap` between them.
pub fn lay_along(items: [Item], space: Int, gap: Size, justify: Justify) -> List<Span> {
  spec room = space - gap * (items.size - 1)
  spec fits = items.sum(item => item.shortest()) <= room
  spec can_fill = room <= items.sum(item => item.longest(room))

  claim result.size == items.size
  claim every i, item in items { item.limits.allows(result[i].length) }
  claim every i, item in items { item.shortest() <= result[i].length }
  claim are_in_order(result, gap) and keep_rigid_lengths(items, result)
  claim if justify is :start { are_packed(result, gap) }
  claim follow_space(items, result, space, gap)
  claim if items.size > 0 {
    result[0].start >= 0 and (result[items.size - 1].edge() <= space) == fits
  }

  claim if fits {
    share_line(items, result, space, gap)
      and every span in result { span.start >= 0 and span.edge() <= space }
  }

  // With no space to spare, every box is as short as it can be.
  claim if items.size > 0 and space == least_along(items, gap) {
    result[items.size - 1].edge() == space
      and every i, item in items { result[i].length == item.shortest() }
  }

  // A filled line is covered exactly, from edge to edge.
  claim if items.size > 0 and fits and can_fill {
    result[0].start == 0
      and result[items.size - 1].edge() == space
      and every i in 1..result.size { result[i - 1].edge() + gap == result[i].start }
  }

  // One box that can grow without limit is enough to fill it.
  claim if fits and items.any(item => item.grow > 0 and item.limits.max is none) {
    result[items.size - 1].edge() == space
  }

  if items.is_empty() { return [] }

  for_boxes = space - gaps(items.size, gap)
  lengths = share(items, for_boxes)
  proof used_room_is_shared(items, for_boxes)
  unused = max(for_boxes - lengths.sum(), 0)

  var spans = List<Span>(), packed = 0
  for i, length in lengths {
    invariant spans.size == i and packed == lengths[..i].sum() + i * gap
    invariant every k in 0..i { spans[k].length == lengths[k] }
    invariant if i > 0 {
      spans[0].start == unused_before(0, items.size, unused, justify)
        and spans[i - 1].edge() + gap == packed + unused_before(i - 1, items.size, unused, justify)
    }

    invariant every k in 0..i { spans[k].start <= lengths[..k].sum() + k * gap + unused }
    invariant are_in_order(spans, gap)
    invariant if unused == 0 or justify is :start {
      every k in 1..i { spans[k - 1].edge() + gap == spans[k].start }
    }

    spans.push(Span { start: packed + unused_before(i, items.size, unused, justify), length })
    packed += length + gap
  }

  prove spans.map(span => span.length) == lengths
  proof lengths_follow_space(items, lengths, spans, space, gap)
  spans
}

// Returns how much of a line's unused space comes before the box at `index`.
fn unused_before(index: Size, count: Size, unused: Int, justify: Justify) -> Int {
  require index < count and unused >= 0
  claim 0 <= result <= unused

  match justify {
    :start => 0
    :center => unused / 2
    :end => unused
    :space_between => unused.mul_div(index, max(count - 1, 1), :floor) else never
  }
}

// Sizes and positions one box across a line that's `space` thick.
pub fn lay_across(limits: Limits, space: Int, align: Align) -> Span {
  claim limits.allows(result.length) and result.start >= 0
  claim (result.edge() <= space) == (limits.min <= space)
  claim if align is :stretch and limits.allows(space) { result == Span { start: 0, length: space } }

  length = limits.nearest(if align is :stretch { space } else { min(limits.preferred, space) })
  unused = max(space - length, 0)
  start = match align {
    :stretch | :start | :baseline => 0
    :center => unused / 2
    :end => unused
  }

  Span { start, length }
}

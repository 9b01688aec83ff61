// A slow, plain layout that follows README.md and NOTES.md, and calls none of the library's code.
// It recurses, remembers nothing, and finds shares by bisection.

import random
import ../src/line { Align, Extent, Justify }
import ../src/style { Sizing }
import ./sketch { Sketch, random_nest, random_sketch, random_window }

test "the library agrees with a plain model" (seed: u64) {
  var rng = random.new(seed)
  for _ in 0..4 {
    compare(random_sketch(edit rng, 2), random_window(edit rng), random_window(edit rng))
  }
}

test "the library agrees with a plain model on views beside baselines" (seed: u64) {
  var rng = random.new(seed)
  for _ in 0..4 {
    sketch = random_sketch(edit rng, 2).with_views(edit rng)
    compare(sketch, random_window(edit rng), rng.below(150))
  }
}

test "the library agrees with a plain model on nested frames" (seed: u64) {
  var rng = random.new(seed)
  for _ in 0..4 {
    compare(random_nest(edit rng), random_window(edit rng), rng.below(150))
  }
}

test "the library agrees with a plain model on width groups" (seed: u64) {
  var rng = random.new(seed)
  compare_groups(random_sketch(edit rng, 2).with_groups(edit rng), edit rng)
}

test "the library agrees with a plain model on hidden boxes and members" (seed: u64) {
  var rng = random.new(seed)
  compare_groups(random_sketch(edit rng, 2).with_groups(edit rng).with_hidden(edit rng), edit rng)

  views = random_sketch(edit rng, 2).with_views(edit rng).with_hidden(edit rng)
  compare(views, random_window(edit rng), rng.below(150))
}

fn compare_groups(sketch: Sketch, edit rng: random.Rng) {
  shown = sketch.without_hidden()
  least = width_range(shown.pinned(least_widths(sketch))).least
  natural = width_range(shown.pinned(group_widths(sketch, none))).natural()
  var dialog = sketch.build()
  expect dialog.widths() == Extent { min: least, natural }

  compare(sketch, random_window(edit rng), random_window(edit rng))
  compare(sketch, least + rng.below(40), random_window(edit rng))
}

fn compare(grouped: Sketch, width: Int?, height: Int?) {
  shown = grouped.without_hidden()
  sketch = shown.pinned(group_widths(grouped, width))
  widths = width_range(sketch)
  root_width = widths.hold(width else widths.preferred)
  heights = height_range(sketch, root_width)
  expected = arrange(sketch, root_width, heights.hold(height else heights.preferred))

  var dialog = grouped.build()
  layout = dialog.layout(width, height)
  actual = layout.boxes.map(box => Bounds {
    x: box.rect.x,
    y: box.rect.y,
    width: box.rect.width,
    height: box.rect.height,
    baseline: box.baseline,
  })

  expect actual == expected and layout.min_height == heights.least
  expect layout.min_width == width_range(shown.pinned(least_widths(grouped))).least
}

const unlimited = 1_000_000

data Bounds { x: Int = 0, y: Int = 0, width: Int, height: Int, baseline: Int? = none }
data Range { least: Int, preferred: Int, most: Int = unlimited, grow: Int = 1, shrink: Int = 1 }
data Slot { at: Int, size: Int }

fn Range.hold(self, size: Int) -> Int { size.clamp(@least, @most) }
fn Range.natural(self) -> Int { @hold(@preferred) }

fn Range.smallest(self) -> Int {
  if @shrink == 0 { @natural() } else { @least }
}

fn Range.at_rate(self, rate: F64) -> F64 {
  size = F64(@preferred) + rate * F64(if rate > 0.0 { @grow } else { @shrink })
  size.clamp(F64(@least), F64(@most))
}

fn largest(numbers: [Int]) -> Int { numbers.max() else 0 }
fn with_gaps(sizes: [Int], gap: Int) -> Int { sizes.sum() + gap * max(sizes.size - 1, 0) }

fn end_to_end(ranges: [Range], gap: Int) -> Range {
  Range {
    least: with_gaps(ranges.map(range => range.smallest()), gap),
    preferred: with_gaps(ranges.map(range => range.natural()), gap),
  }
}

fn side_by_side(ranges: [Range]) -> Range {
  Range {
    least: largest(ranges.map(range => range.least)),
    preferred: largest(ranges.map(range => range.natural())),
  }
}

fn along(ranges: [Range], room: Int, gap: Int, justify: Justify) -> List<Slot> {
  var low = -10_000.0, high = 10_000.0
  for _ in 0..45 {
    rate = (low + high) / 2.0
    var total = F64(gap * (ranges.size - 1))
    for range in ranges { total += range.at_rate(rate) }
    if total < F64(room) { low = rate } else { high = rate }
  }

  var edges: List<Int> = [0], exact = 0.0
  for range in ranges {
    exact += range.at_rate(high)
    edges.push((exact + 0.500001).floor().to_int() else panic("it's finite"))
  }

  unused = room - edges[ranges.size] - gap * (ranges.size - 1)
  List.filled_by(ranges.size, i => {
    lead = match justify {
      :start => 0
      :center => unused / 2
      :end => unused
      :space_between => if i == 0 { 0 } else { unused * i / (ranges.size - 1) }
    }

    Slot { at: lead + edges[i] + gap * i, size: edges[i + 1] - edges[i] }
  })
}

fn across(range: Range, room: Int, align: Align) -> Slot {
  size = min(range.natural(), room)
  match align {
    :stretch => Slot { at: 0, size: range.hold(room) }
    :start | :baseline => Slot { at: 0, size }
    :center => Slot { at: (room - size) / 2, size }
    :end => Slot { at: room - size, size }
  }
}

fn outer(box: Sketch, sizing: Sizing, padding: Int, inner: Range) -> Range {
  least = max(sizing.min, if sizing.clips { padding } else { padding + inner.least })
  Range {
    least,
    preferred: sizing.preferred else (padding + inner.preferred),
    most: max(least, sizing.max else unlimited),
    grow: box.style.grow,
    shrink: box.style.shrink,
  }
}

fn sides(box: Sketch) -> Int { box.style.padding.left + box.style.padding.right }
fn ends(box: Sketch) -> Int { box.style.padding.top + box.style.padding.bottom }
fn align_in(box: Sketch, child: Sketch) -> Align { child.style.align_self else box.style.align }

fn inner_widths(box: Sketch) -> Range {
  if box.widget is some(widget) {
    least = widget.widths().min
    return Range { least, preferred: max(least, widget.widths().natural) }
  }

  ranges = box.children.map(width_range)
  match box.style.flow {
    :column => side_by_side(ranges)
    :row => end_to_end(ranges, box.style.gap)
    :wrapping_row => Range {
      ..end_to_end(ranges, box.style.gap),
      least: largest(ranges.map(range => range.smallest())),
    }
  }
}

fn width_range(box: Sketch) -> Range { outer(box, box.style.width, sides(box), inner_widths(box)) }

data Group { number: Int, least: Int, full: Int }

// Hidden members count too.
fn groups_of(root: Sketch) -> List<Group> {
  members = root.boxes().filter(box => box.style.width_group != 0).map(box => box.without_hidden())
  Set.of(members.map(box => box.style.width_group)).keys().sorted().map(number => {
    ranges = members.filter(box => box.style.width_group == number).map(width_range)
    smallest_most = ranges.map(range => range.most).min() else unlimited
    cut_down = min(largest(ranges.map(range => range.natural())), smallest_most)
    full = max(cut_down, largest(ranges.map(range => range.least)))
    Group { number, least: min(largest(ranges.map(range => range.smallest())), full), full }
  })
}

fn least_widths(root: Sketch) -> Map<Int, Int> {
  Map.of(groups_of(root), group => (group.number, group.least))
}

// Tries every width from the full one down, so it doesn't rely on narrower ones fitting better.
fn group_widths(root: Sketch, window: Int?) -> Map<Int, Int> {
  var widths = least_widths(root)
  shown = root.without_hidden()
  allowed = excesses(shown, widths, window)
  for group in groups_of(root) {
    for width in reverse group.least..group.full + 1 {
      widths[group.number] = width
      passed = excesses(shown, widths, window)
      if List.filled_by(passed.size, i => passed[i] <= allowed[i]).all(is_ok => is_ok) { break }
    }
  }

  widths
}

// Returns how far the window is passed, and then the maximum of each box around a member.
fn excesses(root: Sketch, widths: Map<Int, Int>, window: Int?) -> List<Int> {
  pinned = root.pinned(widths)
  [excess(pinned, window)] + past_maximums(root, pinned)
}

fn past_maximums(box: Sketch, pinned: Sketch) -> List<Int> {
  var passed = List<Int>()
  for i, child in box.children { passed.append(past_maximums(child, pinned.children[i])) }
  if passed.size > 0 or box.children.any(child => child.style.width_group != 0) {
    passed.push(excess(pinned, box.style.width.max))
  }

  passed
}

fn excess(box: Sketch, limit: Int?) -> Int {
  if limit is some(most) { max(width_range(box).least - most, 0) } else { 0 }
}

fn height_range(box: Sketch, width: Int) -> Range {
  outer(box, box.style.height, ends(box), inner_heights(box, width, lines_of(box, width)))
}

fn room_in(box: Sketch, width: Int) -> Int { max(width - sides(box), inner_widths(box).least) }

// A child that has its place from left to right. If it's aligned by its baseline, `drop` is how far
// it's lowered, and `heights` has just the heights that it may then have.
data Cell { child: Sketch, slot: Slot, heights: Range, drop: Int? = none }

// A column's children count as one line.
fn lines_of(box: Sketch, width: Int) -> List<List<Cell>> {
  room = room_in(box, width)
  if box.style.flow is :column {
    cells = box.children.map(child => {
      slot = across(width_range(child), room, align_in(box, child))
      Cell { child, slot, heights: height_range(child, slot.size) }
    })

    return [cells]
  }

  var lines = List<List<Cell>>(), current = List<Sketch>()
  for child in box.children {
    wanted = end_to_end((current + [child]).map(width_range), box.style.gap).preferred
    if box.style.flow is :wrapping_row and current.size > 0 and wanted > room {
      lines.push(row_line(box, current, room))
      current.clear()
    }

    current.push(child)
  }

  lines + [row_line(box, current, room)]
}

fn row_line(box: Sketch, children: [Sketch], room: Int) -> List<Cell> {
  var cells = List<Cell>(), baselines = List<Int?>()
  for i, slot in along(children.map(width_range), room, box.style.gap, box.style.justify) {
    heights = height_range(children[i], slot.size)
    cells.push(Cell { child: children[i], slot, heights })
    if align_in(box, children[i]) is not :baseline {
      baselines.push(none)
    } else if children[i].is_view_or_frame() {
      baselines.push(first_text(children[i], slot.size, heights.natural()))
    } else {
      baselines.push(first_text(children[i], slot.size, heights.natural()) else heights.natural())
    }
  }

  lowest = largest(baselines.filter_map(baseline => baseline))
  for i, edit cell in cells {
    own = baselines[i] else continue
    natural = cell.heights.natural()
    can_shrink = cell.child.style.height.clips and has_fixed_text(cell.child, cell.slot.size)
    least = if can_shrink { max(cell.heights.least, own) } else { natural }
    cell.drop = lowest - own
    cell.heights = Range { least, preferred: natural, most: natural }
  }

  cells
}

fn has_fixed_text(box: Sketch, width: Int) -> Bool {
  if box.widget is not none { return true }
  if box.style.flow is not :column or box.style.justify is not :start { return false }

  for cell in lines_of(box, width)[0] {
    has_weight = cell.child.style.grow + cell.child.style.shrink > 0
    if first_text(cell.child, cell.slot.size, cell.heights.natural()) is not none {
      return cell.child.widget is not none or not has_weight
    }

    if has_weight { break }
  }

  false
}

fn thickness(cells: [Cell]) -> Range {
  side_by_side(cells.map(cell => {
    drop = cell.drop else return cell.heights
    Range { least: drop + cell.heights.least, preferred: drop + cell.heights.natural() }
  }))
}

// In a wrapping row that's a view, no line is shorter than its natural height.
fn line_ranges(box: Sketch, lines: [List<Cell>]) -> List<Range> {
  is_gallery = box.style.flow is :wrapping_row and box.style.height.clips
  lines.map(cells => {
    range = thickness(cells)
    if is_gallery { Range { ..range, least: range.natural() } } else { range }
  })
}

fn inner_heights(box: Sketch, width: Int, lines: [List<Cell>]) -> Range {
  if box.widget is some(widget) {
    height = widget.height_at(room_in(box, width)).height
    Range { least: height, preferred: height }
  } else if box.style.flow is :column {
    end_to_end(lines[0].map(cell => cell.heights), box.style.gap)
  } else {
    end_to_end(line_ranges(box, lines), box.style.line_gap)
  }
}

// Returns how far down the text that a box is aligned by is, if it has any.
fn first_text(box: Sketch, width: Int, height: Int) -> Int? {
  if box.is_view_or_frame() {
    natural = height_range(box, width).natural()
    if (try text_inside(box, width, natural)) > natural { return none }
  }

  text_inside(box, width, height)
}

// The same, even if the box cuts that text off.
fn text_inside(box: Sketch, width: Int, height: Int) -> Int? {
  top = box.style.padding.top
  if box.widget is some(widget) {
    return top + try widget.height_at(room_in(box, width)).baseline
  }

  lines = lines_of(box, width)
  downs = slots_down(box, width, height, lines)
  var i = 0
  for cells in lines {
    var texts = List<Int>(), aligned = List<Int>()
    for cell in cells {
      if first_text(cell.child, cell.slot.size, downs[i].size) is some(baseline) {
        texts.push(top + downs[i].at + baseline)
        if cell.drop is not none { aligned.push(top + downs[i].at + baseline) }
      }

      i += 1
    }

    if texts.size > 0 { return aligned.first() else texts[0] }
  }

  none
}

// Returns where each child goes from top to bottom.
fn slots_down(box: Sketch, width: Int, height: Int, lines: [List<Cell>]) -> List<Slot> {
  room = max(height - ends(box), inner_heights(box, width, lines).least)
  if box.style.flow is :column {
    return along(lines[0].map(cell => cell.heights), room, box.style.gap, box.style.justify)
  }

  var downs = List<Slot>()
  for i, band in along(line_ranges(box, lines), room, box.style.line_gap, :start) {
    for cell in lines[i] {
      drop = cell.drop else 0
      slot = across(cell.heights, band.size - drop, align_in(box, cell.child))
      downs.push(Slot { at: band.at + drop + slot.at, size: slot.size })
    }
  }

  downs
}

// Returns the bounds of a box and all that's inside it, from the box's top left corner.
fn arrange(box: Sketch, width: Int, height: Int) -> List<Bounds> {
  if box.widget is not none {
    return [Bounds { width, height, baseline: text_inside(box, width, height) }]
  }

  lines = lines_of(box, width)
  downs = slots_down(box, width, height, lines)
  var all: List<Bounds> = [Bounds { width, height }]
  for i, cell in lines.flat_map(cells => cells) {
    x = box.style.padding.left + cell.slot.at
    y = box.style.padding.top + downs[i].at
    for bounds in arrange(cell.child, cell.slot.size, downs[i].size) {
      baseline = bounds.baseline.map(offset => offset + y)
      all.push(Bounds { ..bounds, x: bounds.x + x, y: bounds.y + y, baseline })
    }
  }

  all
}

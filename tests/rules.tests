// Checks the rules in NOTES.md on random dialogs, from the rectangles alone.

import random
import ../flex { Layout }
import ../src/place { Placed, Rect }
import ../src/style { Sizing, Style, max_number }
import ./sketch { Sketch, extreme, random_nest, random_sketch, random_window }

test "random dialogs keep the rules" (seed: u64) {
  var rng = random.new(seed)
  for _ in 0..10 {
    sketch = random_sketch(edit rng, 3)
    check_dialog(sketch, random_window(edit rng), random_window(edit rng))
  }
}

test "random views beside baselines keep the rules at any window height" (seed: u64) {
  var rng = random.new(seed)
  sketch = random_sketch(edit rng, 3).with_views(edit rng)
  width = random_window(edit rng)
  check_dialog(sketch, width, none)
  for height in [0, rng.below(50), rng.below(150), rng.below(600)] {
    check_dialog(sketch, width, height)
  }
}

test "nested frames keep the rules" (seed: u64) {
  var rng = random.new(seed)
  for _ in 0..10 {
    check_dialog(random_nest(edit rng), random_window(edit rng), rng.below(150))
  }
}

// Nothing proves that the arithmetic can't overflow, or that a call doesn't panic.
test "random dialogs keep the rules with the largest numbers" (seed: u64) {
  var rng = random.new(seed)
  for _ in 0..5 {
    sketch = random_sketch(edit rng, 3).with_extremes(edit rng)
    width = random_window(edit rng).map(length => extreme(length, edit rng))
    height = random_window(edit rng).map(length => extreme(length, edit rng))
    check_dialog(sketch, width, height)
  }
}

test "random dialogs with width groups keep the rules" (seed: u64) {
  var rng = random.new(seed)
  for _ in 0..5 {
    sketch = random_sketch(edit rng, 3).with_groups(edit rng)
    check_dialog(sketch, random_window(edit rng), random_window(edit rng))
  }
}

// A group may then be wider than any style can say, so its members can't be pinned for
// `check_box`.
test "members share a width with the largest numbers" (seed: u64) {
  var rng = random.new(seed)
  for _ in 0..5 {
    sketch = random_sketch(edit rng, 3).with_groups(edit rng).with_extremes(edit rng)
    width = random_window(edit rng).map(length => extreme(length, edit rng))
    var dialog = sketch.build()
    layout = dialog.layout(width, none)
    _ = check_members(sketch, layout.boxes)
    check_window(layout, width, none)
  }
}

fn check_dialog(sketch: Sketch, width: Int?, height: Int?) {
  var dialog = sketch.build()
  layout = dialog.layout(width, height)
  group_widths = check_members(sketch, layout.boxes)
  expect box_count(sketch) == layout.boxes.size
  check_box(LaidOut { sketch: sketch.pinned(group_widths), boxes: layout.boxes })
  check_window(layout, width, height)
}

// Checks that each group has one width, which squeezes none of its members, and returns those.
fn check_members(sketch: Sketch, boxes: [Placed]) -> Map<Int, Int> {
  var widths = Map<Int, Int>()
  for i, box in sketch.boxes() {
    if box.style.width_group == 0 { continue }
    width = boxes[i].rect.width
    var alone = Sketch { style: Style {}, children: [box] }
    alone.children[0].style.width_group = 0
    var dialog = alone.build()
    expect width >= dialog.widths().min
    expect widths.get_or_insert(box.style.width_group, width) == width
  }

  widths
}

fn check_window(layout: Layout, width: Int?, height: Int?) {
  root = layout.boxes[0].rect
  expect layout.overflow.right == max(root.width - (width else root.width), 0)
  expect layout.overflow.bottom == max(root.height - (height else root.height), 0)
  expect layout.overflow.right == 0 or root.width == layout.min_width
  expect layout.overflow.bottom == 0 or root.height == layout.min_height
}

// A box, with the places of it and all that's inside it, in drawing order.
data LaidOut { sketch: Sketch, boxes: List<Placed> }

fn LaidOut.rect(self) -> Rect { @boxes[0].rect }

// Returns where its contents are laid out, which is its inside and its overflow.
fn LaidOut.room(self) -> Rect {
  Placed { inner, overflow, .. } = @boxes[0]
  Rect { ..inner, width: inner.width + overflow.right, height: inner.height + overflow.bottom }
}

fn LaidOut.children(self) -> List<LaidOut> {
  var children = List<LaidOut>(), start = 1
  for sketch in @sketch.children {
    end = start + box_count(sketch)
    children.push(LaidOut { sketch, boxes: @boxes[start..end] })
    start = end
  }

  children
}

fn LaidOut.first_text(self) -> Int? { first_text(@sketch, @boxes) }

fn LaidOut.natural_height(self) -> Int { at_natural_height(@sketch, @rect().width)[0].rect.height }

// Checks every rule on a box and all that's inside it.
fn check_box(box: LaidOut) {
  children = box.children()
  check_limits(box)
  check_children_are_apart(box, children)
  check_overflow(box, children)
  check_row_is_filled(box, children)
  check_lines_are_whole(box, children)

  aligned = children.filter(child => is_by_baseline(child.sketch, box.sketch))
  check_text_is_level(box, aligned)
  for child in aligned { check_view_or_frame(box, child) }

  for child in children { check_box(child) }
}

fn check_limits(box: LaidOut) {
  Placed { rect, inner, overflow, .. } = box.boxes[0]
  check_size(box.sketch.style.width, rect.width, inner.width, overflow.right)
  check_size(box.sketch.style.height, rect.height, inner.height, overflow.bottom)
}

fn check_size(sizing: Sizing, outer: Int, inner: Int, overflow: Int) {
  expect outer >= sizing.min and inner >= 0 and overflow >= 0
  expect overflow == 0 or sizing.clips
  if sizing.clips and sizing.max is some(most) {
    expect outer <= max(most, max(sizing.min, outer - inner))
  }
}

// No child starts in the padding, or overlaps another. `check_overflow` covers where they end.
fn check_children_are_apart(box: LaidOut, children: [LaidOut]) {
  room = box.room()
  rects = children.map(child => child.rect())
  for i, rect in rects {
    expect room.x <= rect.x and room.y <= rect.y
    expect rects[..i].all(earlier => right(earlier) <= rect.x or bottom(earlier) <= rect.y)
  }
}

// The overflow is neither more nor less than what doesn't fit.
fn check_overflow(box: LaidOut, children: [LaidOut]) {
  var contents = children.map(child => child.rect())
  if box.sketch.widget is some(widget) {
    room = box.room()
    contents.push(Rect {
      ..room,
      width: widget.widths().min,
      height: widget.height_at(room.width).height,
    })
  }

  Placed { inner, overflow, .. } = box.boxes[0]
  expect overflow.right == max((contents.map(right).max() else inner.x) - right(inner), 0)
  expect overflow.bottom == max((contents.map(bottom).max() else inner.y) - bottom(inner), 0)
}

// One child that can grow without limit is enough to fill a row.
fn check_row_is_filled(box: LaidOut, children: [LaidOut]) {
  style = box.sketch.style
  can_fill =
    box.sketch.children.any(child => child.style.grow > 0 and child.style.width.max is none)
  if style.flow is :row and can_fill {
    gaps = (children.size - 1) * style.gap
    expect children.sum(child => child.rect().width) + gaps == box.room().width
  }
}

// A wrapping row that's a view squashes nothing.
fn check_lines_are_whole(box: LaidOut, children: [LaidOut]) {
  if box.sketch.style.flow is :wrapping_row and box.sketch.style.height.clips {
    for child in children { expect child.rect().height >= child.natural_height() }
  }
}

// The children of a row that are on its baseline are level, and only they lower each other.
fn check_text_is_level(box: LaidOut, aligned: [LaidOut]) {
  if box.sketch.style.flow is not :row { return }

  var baselines = List<Int>(), tops = List<Int>()
  for child in aligned {
    text = child.first_text()
    if text is none and child.sketch.is_view_or_frame() { continue }
    baselines.push(text else bottom(child.rect()))
    tops.push(child.rect().y)
  }

  expect baselines.all(baseline => baseline == baselines[0])
  expect tops.is_empty() or tops.has(box.room().y)
}

// Checks a child that's aligned by baseline, if it's a view or a frame.
fn check_view_or_frame(box: LaidOut, child: LaidOut) {
  flow = box.sketch.style.flow
  if flow is :column or not child.sketch.is_view_or_frame() { return }

  rect = child.rect()
  baseline = child.first_text() else {
    // With no text, it goes to the start.
    expect flow is :wrapping_row or rect.y == box.room().y
    return
  }

  // Nothing lines up with text that's below it.
  expect baseline <= bottom(rect)

  // A view only loses height that its row has no room for, and a frame loses none.
  natural = child.natural_height()
  expect flow is :wrapping_row or rect.height == min(natural, bottom(box.room()) - rect.y)
  expect child.sketch.style.height.clips or rect.height == natural
}

// Returns the y of the text that the box at the start of `boxes` is aligned by, if it has any.
fn first_text(sketch: Sketch, boxes: [Placed]) -> Int? {
  if sketch.is_view_or_frame() {
    natural = at_natural_height(sketch, boxes[0].rect.width)
    if (try text_inside(sketch, natural)) > bottom(natural[0].rect) { return none }
  }

  text_inside(sketch, boxes)
}

// The same, even if the box cuts that text off.
fn text_inside(sketch: Sketch, boxes: [Placed]) -> Int? {
  if sketch.widget is not none { return boxes[0].baseline }

  var at = 1, first: Int? = none
  for line in lines_of(sketch, boxes[0].inner.width + boxes[0].overflow.right) {
    for child in line {
      text = first_text(child, boxes[at..])
      if text is not none and is_by_baseline(child, sketch) { return text }
      first = first else text
      at += box_count(child)
    }

    if first is not none { break }
  }

  first
}

fn is_by_baseline(child: Sketch, parent: Sketch) -> Bool {
  (child.style.align_self else parent.style.align) is :baseline
}

// Each child of a column counts as a line.
fn lines_of(sketch: Sketch, room: Int) -> List<List<Sketch>> {
  if sketch.style.flow is :row { return [sketch.children] }

  var lines = List<List<Sketch>>(), used = 0
  for child in sketch.children {
    var alone = Sketch { style: Style {}, children: [child] }.build()
    natural = alone.widths().natural
    used += sketch.style.gap + natural
    if sketch.style.flow is :column or lines.is_empty() or used > room {
      lines.push([])
      used = natural
    }

    lines[lines.size - 1].push(child)
  }

  lines
}

fn box_count(sketch: Sketch) -> Int { 1 + sketch.children.sum(child => box_count(child)) }

// Lays a box out in a column of its own. No window need be that wide, so spacers hold it open.
fn at_natural_height(sketch: Sketch, width: Int) -> List<Placed> {
  spacers = List.filled_by(width / max_number + 1, i => Sketch {
    style: Style { width: Sizing { min: min(width - i * max_number, max_number) } },
  })

  stretched = Sketch { ..sketch, style: Style { ..sketch.style, align_self: :stretch } }
  ruler = Sketch { style: Style { flow: :row }, children: spacers }
  var dialog = Sketch { style: Style {}, children: [stretched, ruler] }.build()
  boxes = dialog.layout(0, none).boxes
  expect boxes[1].rect.width == width
  copy boxes[1..]
}

fn right(rect: Rect) -> Int { rect.x + rect.width }
fn bottom(rect: Rect) -> Int { rect.y + rect.height }

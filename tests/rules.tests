// Checks the rules in NOTES.md on random dialogs, from the rectangles alone.

import random
import ../flex { Layout }
import ../src/place { Placed, Rect }
import ../src/style { Sizing, Style, max_number }
import ./sketch { Sketch, extreme, random_nest, random_sketch, random_window }

test "random dialogs keep the rules" (seed: u64) {
  var rng = random.new(seed)
  for _ in 0..10 {
    sketch = random_sketch(edit rng, 3)
    check_dialog(sketch, random_window(edit rng), random_window(edit rng))
  }
}

test "random views beside baselines keep the rules at any window height" (seed: u64) {
  var rng = random.new(seed)
  sketch = random_sketch(edit rng, 3).with_views(edit rng)
  width = random_window(edit rng)
  check_dialog(sketch, width, none)
  for height in [0, rng.below(50), rng.below(150), rng.below(600)] {
    check_dialog(sketch, width, height)
  }
}

test "nested frames keep the rules" (seed: u64) {
  var rng = random.new(seed)
  for _ in 0..10 {
    check_dialog(random_nest(edit rng), random_window(edit rng), rng.below(150))
  }
}

// Nothing proves that the arithmetic can't overflow, or that a call doesn't panic.
test "random dialogs keep the rules with the largest numbers" (seed: u64) {
  var rng = random.new(seed)
  for _ in 0..5 {
    sketch = random_sketch(edit rng, 3).with_extremes(edit rng)
    width = random_window(edit rng).map(length => extreme(length, edit rng))
    height = random_window(edit rng).map(length => extreme(length, edit rng))
    check_dialog(sketch, width, height)
  }
}

test "random dialogs with width groups keep the rules" (seed: u64) {
  var rng = random.new(seed)
  for _ in 0..5 {
    sketch = random_sketch(edit rng, 3).with_groups(edit rng)
    check_dialog(sketch, random_window(edit rng), random_window(edit rng))
  }
}

// A group may then be wider than any style can say, so its members can't be pinned for `check`.
test "members share a width with the largest numbers" (seed: u64) {
  var rng = random.new(seed)
  for _ in 0..5 {
    sketch = random_sketch(edit rng, 3).with_groups(edit rng).with_extremes(edit rng)
    width = random_window(edit rng).map(length => extreme(length, edit rng))
    var dialog = sketch.build()
    layout = dialog.layout(width, none)
    _ = check_members(sketch, layout.boxes)
    check_window(layout, width, none)
  }
}

fn check_dialog(sketch: Sketch, width: Int?, height: Int?) {
  var dialog = sketch.build()
  layout = dialog.layout(width, height)
  group_widths = check_members(sketch, layout.boxes)
  expect check(sketch.pinned(group_widths), layout.boxes) == layout.boxes.size
  check_window(layout, width, height)
}

// Checks that each group has one width, which squeezes none of its members, and returns those.
fn check_members(sketch: Sketch, boxes: [Placed]) -> Map<Int, Int> {
  var widths = Map<Int, Int>()
  for i, box in sketch.boxes() {
    if box.style.width_group == 0 { continue }
    width = boxes[i].rect.width
    var alone = Sketch { style: Style {}, children: [box] }
    alone.children[0].style.width_group = 0
    var dialog = alone.build()
    expect width >= dialog.widths().min
    expect widths.get_or_insert(box.style.width_group, width) == width
  }

  widths
}

fn check_window(layout: Layout, width: Int?, height: Int?) {
  root = layout.boxes[0].rect
  expect layout.overflow.right == max(root.width - (width else root.width), 0)
  expect layout.overflow.bottom == max(root.height - (height else root.height), 0)
  expect layout.overflow.right == 0 or root.width == layout.min_width
  expect layout.overflow.bottom == 0 or root.height == layout.min_height
}

// Checks the box that `boxes` starts with and all that's inside it, and returns how many that is.
fn check(sketch: Sketch, boxes: [Placed]) -> Int {
  box = boxes[0]
  check_size(sketch.style.width, box.rect.width, box.inner.width, box.overflow.right)
  check_size(sketch.style.height, box.rect.height, box.inner.height, box.overflow.bottom)

  room = Rect {
    ..box.inner,
    width: box.inner.width + box.overflow.right,
    height: box.inner.height + box.overflow.bottom,
  }

  // How far the contents reach, to the right and below.
  var reach = (room.x, room.y)
  if sketch.widget is some(widget) {
    reach = (room.x + widget.widths().min, room.y + widget.height_at(room.width).height)
  }

  var count = 1, children = List<Rect>(), baselines = List<Int>(), tops = List<Int>()
  for child in sketch.children {
    rect = boxes[count].rect
    expect room.x <= rect.x and room.y <= rect.y
    expect children.all(earlier => right(earlier) <= rect.x or bottom(earlier) <= rect.y)
    children.push(rect)
    reach = (max(reach.0, right(rect)), max(reach.1, bottom(rect)))

    // A wrapping row that's a view squashes nothing.
    if sketch.style.flow is :wrapping_row and sketch.style.height.clips {
      expect rect.height >= at_natural_height(child, rect.width)[0].rect.height
    }

    inside = boxes[count..count + check(child, boxes[count..])]
    if is_by_baseline(child, sketch) {
      text = first_text(child, inside)
      if text is none and child.is_view_or_frame() {
        expect sketch.style.flow is not :row or rect.y == room.y
      } else {
        baselines.push(text else bottom(rect))
        tops.push(rect.y)
      }

      if text is some(baseline) and child.is_view_or_frame() {
        // Nothing lines up with text that's below a view or a frame.
        expect sketch.style.flow is :column or baseline <= bottom(rect)

        // A view only loses height that its row has no room for, and a frame loses none.
        natural = at_natural_height(child, rect.width)[0].rect.height
        expect sketch.style.flow is not :row or rect.height == min(natural, bottom(room) - rect.y)
        expect sketch.style.flow is :column or child.style.height.clips or rect.height == natural
      }
    }

    count += inside.size
  }

  // The overflow is neither more nor less than what doesn't fit.
  expect box.overflow.right == max(reach.0 - right(box.inner), 0)
  expect box.overflow.bottom == max(reach.1 - bottom(box.inner), 0)
  expect sketch.style.flow is not :row or baselines.all(baseline => baseline == baselines[0])

  // Only a box that's on the baseline lowers the others.
  expect sketch.style.flow is not :row or tops.is_empty() or tops.has(room.y)

  can_fill = sketch.children.any(child => child.style.grow > 0 and child.style.width.max is none)
  if sketch.style.flow is :row and can_fill {
    expect children.sum(rect => rect.width) + (children.size - 1) * sketch.style.gap == room.width
  }

  count
}

// Returns the y of the text that the box at the start of `boxes` is aligned by, if it has any.
fn first_text(sketch: Sketch, boxes: [Placed]) -> Int? {
  if sketch.is_view_or_frame() {
    natural = at_natural_height(sketch, boxes[0].rect.width)
    if (try text_inside(sketch, natural)) > bottom(natural[0].rect) { return none }
  }

  text_inside(sketch, boxes)
}

// The same, even if the box hides that text.
fn text_inside(sketch: Sketch, boxes: [Placed]) -> Int? {
  if sketch.widget is not none { return boxes[0].baseline }

  var at = 1, first: Int? = none
  for line in lines_of(sketch, boxes[0].inner.width + boxes[0].overflow.right) {
    for child in line {
      text = first_text(child, boxes[at..])
      if text is not none and is_by_baseline(child, sketch) { return text }
      first = first else text
      at += box_count(child)
    }

    if first is not none { break }
  }

  first
}

fn is_by_baseline(child: Sketch, parent: Sketch) -> Bool {
  (child.style.align_self else parent.style.align) is :baseline
}

// Each child of a column counts as a line.
fn lines_of(sketch: Sketch, room: Int) -> List<List<Sketch>> {
  if sketch.style.flow is :row { return [sketch.children] }

  var lines = List<List<Sketch>>(), used = 0
  for child in sketch.children {
    var alone = Sketch { style: Style {}, children: [child] }.build()
    natural = alone.widths().natural
    used += sketch.style.gap + natural
    if sketch.style.flow is :column or lines.is_empty() or used > room {
      lines.push([])
      used = natural
    }

    lines[lines.size - 1].push(child)
  }

  lines
}

fn box_count(sketch: Sketch) -> Int { 1 + sketch.children.sum(child => box_count(child)) }

// Lays a box out in a column of its own. No window need be that wide, so spacers hold it open.
fn at_natural_height(sketch: Sketch, width: Int) -> List<Placed> {
  spacers = List.filled_by(width / max_number + 1, i => Sketch {
    style: Style { width: Sizing { min: min(width - i * max_number, max_number) } },
  })

  stretched = Sketch { ..sketch, style: Style { ..sketch.style, align_self: :stretch } }
  ruler = Sketch { style: Style { flow: :row }, children: spacers }
  var dialog = Sketch { style: Style {}, children: [stretched, ruler] }.build()
  boxes = dialog.layout(0, none).boxes
  expect boxes[1].rect.width == width
  copy boxes[1..]
}

fn check_size(sizing: Sizing, outer: Int, inner: Int, overflow: Int) {
  expect outer >= sizing.min and inner >= 0 and overflow >= 0
  expect overflow == 0 or sizing.clips
  if sizing.clips and sizing.max is some(most) {
    expect outer <= max(most, max(sizing.min, outer - inner))
  }
}

fn right(rect: Rect) -> Int { rect.x + rect.width }
fn bottom(rect: Rect) -> Int { rect.y + rect.height }

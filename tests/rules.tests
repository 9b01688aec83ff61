// Checks the rules in NOTES.md on random dialogs, from the rectangles alone.

import random
import ../src/place { Placed, Rect }
import ../src/style { Sizing }
import ./sketch { Sketch, extreme, random_sketch, random_window }

test "random dialogs keep the rules" (seed: u64) {
  var rng = random.new(seed)
  for _ in 0..10 {
    sketch = random_sketch(edit rng, 3)
    check_dialog(sketch, random_window(edit rng), random_window(edit rng))
  }
}

// Nothing proves that the arithmetic can't overflow, or that a call doesn't panic.
test "random dialogs keep the rules with the largest numbers" (seed: u64) {
  var rng = random.new(seed)
  for _ in 0..5 {
    sketch = random_sketch(edit rng, 3).with_extremes(edit rng)
    width = random_window(edit rng).map(length => extreme(length, edit rng))
    height = random_window(edit rng).map(length => extreme(length, edit rng))
    check_dialog(sketch, width, height)
  }
}

fn check_dialog(sketch: Sketch, width: Int?, height: Int?) {
  var dialog = sketch.build()
  layout = dialog.layout(width, height)
  expect check(sketch, layout.boxes) == layout.boxes.size

  root = layout.boxes[0].rect
  expect layout.overflow.right == max(root.width - (width else root.width), 0)
  expect layout.overflow.bottom == max(root.height - (height else root.height), 0)
  expect layout.overflow.right == 0 or root.width == layout.min_width
  expect layout.overflow.bottom == 0 or root.height == layout.min_height
}

// Checks the box that `boxes` starts with and all that's inside it, and returns how many that is.
fn check(sketch: Sketch, boxes: [Placed]) -> Int {
  box = boxes[0]
  check_size(sketch.style.width, box.rect.width, box.inner.width, box.overflow.right)
  check_size(sketch.style.height, box.rect.height, box.inner.height, box.overflow.bottom)

  room = Rect {
    ..box.inner,
    width: box.inner.width + box.overflow.right,
    height: box.inner.height + box.overflow.bottom,
  }

  // How far the contents reach, to the right and below.
  var reach = (room.x, room.y)
  if sketch.widget is some(widget) {
    reach = (room.x + widget.widths().min, room.y + widget.height_at(room.width).height)
  }

  var count = 1, children = List<Rect>(), baselines = List<Int>()
  for child in sketch.children {
    rect = boxes[count].rect
    expect room.x <= rect.x and room.y <= rect.y
    expect children.all(earlier => right(earlier) <= rect.x or bottom(earlier) <= rect.y)
    children.push(rect)
    reach = (max(reach.0, right(rect)), max(reach.1, bottom(rect)))

    inside = boxes[count..count + check(child, boxes[count..])]
    if (child.style.align_self else sketch.style.align) is :baseline {
      baselines.push(inside.filter_map(each => each.baseline).first() else bottom(rect))
    }

    count += inside.size
  }

  // The overflow is neither more nor less than what doesn't fit.
  expect box.overflow.right == max(reach.0 - right(box.inner), 0)
  expect box.overflow.bottom == max(reach.1 - bottom(box.inner), 0)
  expect sketch.style.flow is not :row or baselines.all(baseline => baseline == baselines[0])

  can_fill = sketch.children.any(child => child.style.grow > 0 and child.style.width.max is none)
  if sketch.style.flow is :row and can_fill {
    expect children.sum(rect => rect.width) + (children.size - 1) * sketch.style.gap == room.width
  }

  count
}

fn check_size(sizing: Sizing, outer: Int, inner: Int, overflow: Int) {
  expect outer >= sizing.min and inner >= 0 and overflow >= 0
  expect overflow == 0 or sizing.clips
  if sizing.clips and sizing.max is some(most) {
    expect outer <= max(most, max(sizing.min, outer - inner))
  }
}

fn right(rect: Rect) -> Int { rect.x + rect.width }
fn bottom(rect: Rect) -> Int { rect.y + rect.height }

import ../src/place { Overflow, Rect }
import ../src/style { Edges, Sizing, Style }
import ./dialog { Dialog, baselines, content_rects, rect, text }

// An icon beside a message, with two buttons at the bottom right.
fn message_box() -> Dialog {
  var dialog = Dialog(Style { padding: Edges { left: 8, top: 6, right: 8, bottom: 6 }, gap: 4 })
  top = dialog.tree.add_box(dialog.root(), Style { flow: :row, gap: 4, grow: 1, align: :start })
  _ = dialog.add(top, :picture(20, 20))
  _ = dialog.add(top, :text(12, 10), Style { grow: 1, shrink: 1 })
  buttons = dialog.tree.add_box(dialog.root(), Style { flow: :row, gap: 4, justify: :end })
  _ = dialog.add(buttons, :text(2, 10))
  _ = dialog.add(buttons, :text(3, 10))
  dialog
}

test "with no window, a dialog takes its natural size" {
  var dialog = message_box()
  layout = dialog.layout(none, none)
  expect layout.boxes[0].rect == Rect { x: 0, y: 0, width: 160, height: 46 }
  expect content_rects(layout)
    == [(8, 6, 20, 20), (32, 6, 120, 10), (98, 30, 20, 10), (122, 30, 30, 10)]
}

test "text gets taller as its window gets narrower" {
  var dialog = message_box()
  layout = dialog.layout(80, 100)
  expect content_rects(layout)
    == [(8, 6, 20, 20), (32, 6, 40, 30), (18, 84, 20, 10), (42, 84, 30, 10)]
  expect layout.min_width == 70 and layout.min_height == 56 and layout.overflow == Overflow {}
}

test "a window that's too small is overflowed, and nothing is squeezed" {
  var dialog = message_box()
  layout = dialog.layout(60, 0)
  expect layout.overflow == Overflow { right: 10, bottom: 66 }
  expect layout.boxes == dialog.layout(70, 66).boxes
}

test "a root with a maximum stays at the top left, and content stays at the top of its box" {
  var dialog = Dialog(Style { width: Sizing { max: 100 }, height: Sizing { max: 60 } })
  _ = dialog.add(dialog.root(), text(4), Style { grow: 1 })

  layout = dialog.layout(300, 200)
  expect rect(layout, 0) == (0, 0, 100, 60) and rect(layout, 1) == (0, 0, 100, 60)
  expect layout.overflow == Overflow {} and layout.boxes.all(box => box.overflow == Overflow {})
  expect baselines(layout) == [12]
}

test "a box that clips reports what doesn't fit, and its parent doesn't overflow" {
  clips = Sizing { clips: true }
  var dialog = Dialog(Style {})
  list = dialog.tree.add_box(dialog.root(), Style { width: clips, height: clips, shrink: 1 })
  _ = dialog.add(list, :picture(50, 30))
  _ = dialog.add(list, :text(10, 10))
  _ = dialog.add(dialog.root(), :text(1, 10))

  layout = dialog.layout(35, 40)
  expect layout.overflow == Overflow {}
  expect layout.boxes[1].box == list
    and layout.boxes[1].overflow == Overflow { right: 15, bottom: 20 }
  expect content_rects(layout) == [(0, 0, 50, 30), (0, 30, 50, 20), (0, 30, 35, 10)]
}

test "content is measured and drawn inside its padding" {
  var dialog = Dialog(Style {})
  padding = Edges { left: 7, top: 1, right: 8, bottom: 2 }
  _ = dialog.add(dialog.root(), :text(4, 10), Style { padding })
  label = dialog.layout(40, none).boxes[1]
  expect label.rect == Rect { x: 0, y: 0, width: 40, height: 23 }
  expect label.inner == Rect { x: 7, y: 1, width: 25, height: 20 }
}

test "a child may override its parent's alignment" {
  var dialog = Dialog(Style { flow: :row, align: :center })
  _ = dialog.add(dialog.root(), :picture(10, 10))
  _ = dialog.add(dialog.root(), :picture(10, 10), Style { align_self: :stretch })
  _ = dialog.add(dialog.root(), :picture(10, 10), Style { align_self: :end })
  expect content_rects(dialog.layout(50, 30))
    == [(0, 10, 10, 10), (10, 0, 10, 30), (20, 20, 10, 10)]
}

test "a window or a height that's out of range is refused" {
  bad = each(-1, 2_147_483_648)
  var dialog = Dialog(Style {})
  _ = dialog.add(dialog.root(), :picture(10, bad))
  expect dialog.layout(bad, 10) fails :bad_size
  expect dialog.layout(10, bad) fails :bad_size
  expect dialog.layout(10, 10) fails :bad_measurement(0)
}

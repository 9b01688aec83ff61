import ../src/content { Height }
import ../src/node { BoxId }
import ../src/style { Edges, Style }
import ./dialog { Asked, Dialog, content_rects, text }

// Two rows that have been laid out, each with a label and then text that takes the rest.
fn two_rows() -> (Dialog, List<BoxId>) {
  var dialog = Dialog(Style {}), boxes = List<BoxId>()
  for _ in 0..2 {
    row = dialog.tree.add_box(dialog.root(), Style { flow: :row })
    boxes.push(dialog.add(row, :text(2, 10)))
    boxes.push(dialog.add(row, :text(12, 10), Style { grow: 1, shrink: 1 }))
  }

  _ = dialog.layout(100, none)
  (dialog, boxes)
}

test "content is measured once, and not again for a change of height" {
  var (dialog, _) = two_rows()
  expect dialog.asked == Asked { widths: [0, 1, 2, 3], heights: [0, 1, 2, 3] }
  _ = dialog.layout(100, 500)
  expect dialog.asked == Asked {}
}

test "a new window width only asks for the heights of content that gets a new width" {
  var (dialog, _) = two_rows()
  _ = dialog.layout(90, none)
  expect dialog.asked == Asked { heights: [1, 3] }
}

test "content remembers its height at one width, so going back to an earlier one asks again" {
  var dialog = Dialog(Style {})
  _ = dialog.add(dialog.root(), text(9))
  steps: List<(Int, Asked)> = [
    (100, Asked { widths: [0], heights: [0] }),
    (100, Asked {}),
    (50, Asked { heights: [0] }),
    (100, Asked { heights: [0] }),
  ]

  for (width, asked) in steps {
    layout = dialog.layout(width, none)
    expect dialog.asked == asked
    expect content_rects(layout) == [(0, 0, width, if width == 50 { 32 } else { 16 })]
  }
}

test "a change moves the boxes below it without measuring them" {
  var (dialog, boxes) = two_rows()
  dialog.change(boxes[1], 1, :text(30, 10))
  expect content_rects(dialog.layout(100, none))[3] == (20, 40, 80, 20)
  expect dialog.asked == Asked { widths: [1], heights: [1] }
}

test "a change that takes width from a neighbor has that one's height measured" {
  var (dialog, boxes) = two_rows()
  dialog.change(boxes[0], 0, :text(6, 10))
  expect content_rects(dialog.layout(100, none))[1] == (60, 0, 40, 30)
  expect dialog.asked == Asked { widths: [0], heights: [0, 1] }
}

test "a new style or a move measures nothing that keeps its width" {
  var (dialog, boxes) = two_rows()
  dialog.tree.set_style(boxes[0], Style { padding: Edges { top: 50 } })
  dialog.tree.move(boxes[2], dialog.layout(100, none).boxes[4].box, 1)
  expect dialog.asked == Asked {}
  expect content_rects(dialog.layout(100, none))[3] == (80, 60, 20, 20)
  expect dialog.asked == Asked {}
}

test "a change to a row or column covers all the content inside it" {
  var (dialog, _) = two_rows()
  dialog.tree.content_changed(dialog.layout(100, none).boxes[4].box)
  _ = dialog.layout(100, none)
  expect dialog.asked == Asked { widths: [2, 3], heights: [2, 3] }
}

test "a layout that fails partway leaves nothing stale" {
  var (dialog, _) = two_rows()
  before = dialog.layout(100, none)
  broken = u64(each(1, 3))
  expect dialog.tree.layout(
    50,
    none,
    widget => dialog.widgets[Int(widget)].widths(),
    (widget, room) => if widget == broken {
      Height { height: -1 }
    } else {
      dialog.widgets[Int(widget)].height_at(room)
    },
  ) fails :bad_measurement(_)

  expect dialog.layout(100, none) == before
}

// What gives way in a view that's too short, and what scrolls.

import ../flex { Layout }
import ../src/node { BoxId }
import ../src/place { Overflow }
import ../src/style { Edges, Sizing, Style }
import ./dialog { Dialog }

const tile = Style { width: Sizing { preferred: 50 }, height: Sizing { preferred: 50 } }
const scrolling_row = Style { flow: :wrapping_row, height: Sizing { clips: true }, shrink: 1 }

fn add_tiles(edit dialog: Dialog, parent: BoxId, count: Int) {
  for _ in 0..count { _ = dialog.tree.add_box(parent, tile) }
}

// The row is box 1 of a layout, and its tiles come after it.
fn gallery(row: Style = scrolling_row, count: Int = 12) -> Dialog {
  var dialog = Dialog(Style {})
  add_tiles(edit dialog, dialog.tree.add_box(dialog.root(), row), count)
  dialog
}

// The tiles are three to a line, and the lines are at these heights.
fn expect_lines(layout: Layout, tops: [Int], height: Int) {
  expect layout.boxes[2..].map(box => (box.rect.y, box.rect.width, box.rect.height))
    == tops.flat_map(top => List.filled(3, (top, 50, height)))
}

test "a gallery scrolls, and its tiles keep their height" {
  (window, overflow) = each((100, 100), (3, 197))
  var dialog = gallery()
  layout = dialog.layout(150, window)
  expect_lines(layout, [0, 50, 100, 150], 50)
  expect layout.boxes[1].rect.height == window and layout.boxes[1].overflow.bottom == overflow
  expect layout.overflow == Overflow {} and layout.min_height == 0
}

test "a gallery's overflow counts its padding and its line gaps" {
  padding = Edges { left: 5, top: 5, right: 5, bottom: 5 }
  var dialog = gallery(Style { ..scrolling_row, padding, line_gap: 4 })
  layout = dialog.layout(160, 100)
  expect_lines(layout, [5, 59, 113, 167], 50)
  expect layout.boxes[1].overflow.bottom == 122
}

test "a gallery with one line scrolls too" {
  var dialog = gallery(count: 3)
  layout = dialog.layout(150, 25)
  expect_lines(layout, [0], 50)
  expect layout.boxes[1].overflow.bottom == 25
}

test "a gallery's lines share spare height" {
  var dialog = gallery(Style { ..scrolling_row, grow: 1 })
  expect_lines(dialog.layout(150, 240), [0, 60, 120, 180], 60)
}

test "a row that doesn't wrap, or doesn't clip, squashes its tiles" {
  var unwrapped = gallery(Style { ..scrolling_row, flow: :row }, 3)
  layout = unwrapped.layout(150, 25)
  expect_lines(layout, [0], 25)
  expect layout.boxes[1].overflow == Overflow {}

  var unclipped = gallery(Style { ..scrolling_row, height: Sizing {} })
  expect_lines(unclipped.layout(150, 100), [0, 25, 50, 75], 25)
}

test "a column squashes the children that have a shrink before it scrolls" {
  (shrink, least, height) = each((1, 0, 20), (1, 50, 50), (0, 0, 50))
  var dialog = Dialog(Style { height: Sizing { clips: true } })
  style = Style { shrink, height: Sizing { ..tile.height, min: least } }
  _ = dialog.tree.add_box(dialog.root(), style)

  layout = dialog.layout(150, 20)
  expect layout.boxes[1].rect.height == height and layout.boxes[0].overflow.bottom == height - 20
}

test "a row with no shrink keeps its tiles' height inside a scrolling column" {
  var dialog = Dialog(Style { height: Sizing { clips: true } })
  add_tiles(edit dialog, dialog.tree.add_box(dialog.root(), Style { flow: :row }), 3)

  layout = dialog.layout(150, 25)
  expect_lines(layout, [0], 50)
  expect layout.boxes[0].overflow.bottom == 25
}

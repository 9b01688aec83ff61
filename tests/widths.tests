import ../src/content { Height }
import ../src/line { Extent }
import ../src/style { Edges, Sizing, Style }
import ./dialog { Dialog }

test "a row needs all its children's widths, and a column only its widest" {
  var dialog = Dialog(Style { padding: Edges { left: 1, right: 2 } })
  row = dialog.tree.add_box(dialog.root(), Style { flow: :row, gap: 5 })
  _ = dialog.add(row, :text(4, 10), Style { shrink: 1 })
  _ = dialog.add(row, :text(3, 10))
  expect dialog.widths() == Extent { min: 48, natural: 78 }

  _ = dialog.add(dialog.root(), :text(20, 10))
  expect dialog.widths() == Extent { min: 48, natural: 203 }
}

fn picture_widths(width: Sizing) -> Extent {
  var dialog = Dialog(Style {})
  _ = dialog.add(dialog.root(), :picture(50, 10), Style { width, padding: Edges { left: 4 } })
  dialog.widths()
}

test "a box is never narrower than its content, unless it clips" {
  expect picture_widths(Sizing { min: 20 }) == Extent { min: 54, natural: 54 }
  expect picture_widths(Sizing { min: 80 }) == Extent { min: 80, natural: 80 }
  expect picture_widths(Sizing { max: 20 }) == Extent { min: 54, natural: 54 }
  expect picture_widths(Sizing { preferred: 70 }) == Extent { min: 54, natural: 70 }
  expect picture_widths(Sizing { clips: true }) == Extent { min: 4, natural: 54 }
  expect picture_widths(Sizing { max: 20, clips: true }) == Extent { min: 4, natural: 20 }
}

test "a width that's out of range is refused, and names its widget" {
  var dialog = Dialog(Style {})
  _ = dialog.add(dialog.root(), :text(1, 10))
  _ = dialog.add(dialog.root(), :picture(each(-1, 2_147_483_648), 10))
  expect dialog.widths() fails :bad_measurement(1)
}

test "a natural width that's below the minimum counts as the minimum" {
  var dialog = Dialog(Style { flow: :row })
  flexible = Style { grow: 1, width: Sizing { clips: each(false, true) } }
  for widget in 0..2 {
    _ = dialog.tree.add_content(dialog.root(), u64(widget), flexible)
  }

  layout = dialog.tree.layout(
    100,
    none,
    widget => Extent { min: 40, natural: if widget == 0 { 0 } else { 40 } },
    (_, _) => Height { height: 10 },
  )

  expect layout.boxes.map(box => box.rect.width) == [100, 50, 50]
}

// Returns the widths of a row of spacers that grow alike.
fn spacer_widths(sizings: [Sizing], window: Int?) -> List<Int> {
  var dialog = Dialog(Style { flow: :row })
  for width in sizings {
    _ = dialog.tree.add_box(dialog.root(), Style { width, grow: 1 })
  }

  dialog.layout(window, none).boxes[1..].map(box => box.rect.width)
}

test "boxes that prefer no width are only equal once the row has room for that" {
  sizings = [Sizing { min: 20, preferred: 0 }, Sizing { min: 70, preferred: 0 }]
  expect spacer_widths(sizings, none) == [20, 70]
  expect spacer_widths(sizings, 100) == [30, 70]
  expect spacer_widths(sizings, 140) == [70, 70]
  expect spacer_widths(sizings, 141) == [71, 70]
}

test "a box may lose a pixel as its window gains one" {
  sizings = List.filled(3, Sizing {})
  expect spacer_widths(sizings, 100) == [33, 34, 33]
  expect spacer_widths(sizings, 101) == [34, 33, 34]
}

import ../src/line { Extent }
import ../src/style { Style }
import ./dialog { Dialog, content_rects }

fn toolbar(child: Style) -> Dialog {
  var dialog =
    Dialog(Style { flow: :wrapping_row, gap: 2, line_gap: 3, justify: :end, align: :start })
  _ = dialog.add(dialog.root(), :picture(20, 10), child)
  _ = dialog.add(dialog.root(), :picture(30, 15), child)
  _ = dialog.add(dialog.root(), :picture(40, 10), child)
  dialog
}

test "a wrapping row needs only its widest child's width" {
  var dialog = toolbar(Style {})
  expect dialog.widths() == Extent { min: 40, natural: 94 }
}

test "a row wraps when it's one pixel short, and each line is justified" {
  var dialog = toolbar(Style {})
  expect content_rects(dialog.layout(94, none))
    == [(0, 0, 20, 10), (22, 0, 30, 15), (54, 0, 40, 10)]
  expect content_rects(dialog.layout(93, none))
    == [(41, 0, 20, 10), (63, 0, 30, 15), (53, 18, 40, 10)]
  expect dialog.layout(93, none).min_height == 28
}

test "each line is filled, and the lines share spare height equally" {
  var dialog = toolbar(Style { grow: 1 })
  expect content_rects(dialog.layout(60, 38)) == [(0, 0, 24, 10), (26, 0, 34, 15), (0, 23, 60, 10)]
}

test "a child that's wider than the row shrinks on a line of its own" {
  var dialog = toolbar(Style {})
  _ = dialog.add(dialog.root(), :text(12, 10), Style { shrink: 1 })
  expect content_rects(dialog.layout(100, none))[3] == (0, 18, 100, 20)
}

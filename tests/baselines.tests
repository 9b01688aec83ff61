import ../src/content { Height }
import ../src/line { Extent, Justify }
import ../src/style { Edges, Sizing, Style }
import ./dialog { Dialog, baselines, by_baseline, content_rects }

test "text of different sizes sits on one line, and the row makes room above and below" {
  var dialog = Dialog(by_baseline)
  _ = dialog.add(dialog.root(), :text(1, 30))
  _ = dialog.add(dialog.root(), :text(3, 10), Style { shrink: 1 })
  _ = dialog.add(dialog.root(), :text(1, 10), Style { padding: Edges { top: 3 } })

  layout = dialog.layout(30, none)
  expect baselines(layout) == [24, 24, 24] and layout.min_height == 46
  expect content_rects(layout) == [(0, 0, 10, 30), (10, 16, 10, 30), (20, 13, 10, 13)]
}

test "a picture stands on the baseline" {
  var dialog = Dialog(by_baseline)
  _ = dialog.add(dialog.root(), :picture(10, 25))
  _ = dialog.add(dialog.root(), :text(1, 10))
  expect content_rects(dialog.layout(none, none)) == [(0, 0, 10, 25), (10, 17, 10, 10)]
}

test "a nested box is aligned by its first text, wherever its own layout puts that" {
  var dialog = Dialog(by_baseline)
  _ = dialog.add(dialog.root(), :text(1, 10))
  button = dialog.tree.add_box(dialog.root(), Style { flow: :row, padding: Edges { top: 2 } })
  _ = dialog.add(button, :picture(10, 51))
  caption = dialog.tree.add_box(button, Style { justify: each(Justify.all) })
  _ = dialog.add(caption, :text(1, 20))
  _ = dialog.add(caption, :text(1, 5))

  [label, first, _] = baselines(dialog.layout(none, 200)) else panic("there are three texts")
  expect label == first
}

test "each line of a wrapping row has its own baseline" {
  var dialog = Dialog(Style { ..by_baseline, flow: :wrapping_row })
  for line_height in [10, 20, 5, 10] { _ = dialog.add(dialog.root(), :text(1, line_height)) }
  expect baselines(dialog.layout(20, none)) == [16, 16, 28, 28]
}

test "a scrolling view that has another alignment fits the window, and its label stays in sight" {
  var dialog = Dialog(by_baseline)
  _ = dialog.add(dialog.root(), :text(1, 10))
  style = Style { height: Sizing { clips: true }, align_self: :start }
  view = dialog.tree.add_box(dialog.root(), style)
  _ = dialog.add(view, :picture(10, 1000))
  _ = dialog.add(view, :text(1, 10))

  layout = dialog.layout(20, 200)
  expect layout.overflow.bottom == 0 and layout.boxes[2].overflow.bottom == 810
  expect content_rects(layout)[0] == (0, 0, 10, 10)
}

test "in a column, baseline means start" {
  var dialog = Dialog(Style { align: :baseline, width: Sizing { min: 50 } })
  _ = dialog.add(dialog.root(), :text(1, 10))
  expect content_rects(dialog.layout(none, none)) == [(0, 0, 10, 10)]
}

test "a baseline that's out of range is refused" {
  var dialog = Dialog(by_baseline)
  _ = dialog.add(dialog.root(), :text(1, 10))
  answer = Height { height: 10, baseline: -1 }
  expect dialog.tree.layout(
    10,
    10,
    _ => Extent { min: 0, natural: 0 },
    (_, _) => answer,
  ) fails :bad_measurement(0)
}

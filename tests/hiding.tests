// Boxes that are hidden, and shown again.

import ../flex { Layout }
import ../src/line { Extent }
import ../src/node { BoxId }
import ../src/style { Style }
import ./dialog { Asked, Dialog, by_baseline, content_rects, text }

const hidden = Style { hidden: true }

// A row of texts that are 20, 30 and 40 wide.
fn three_texts(style: Style = Style {}) -> (Dialog, List<BoxId>) {
  var dialog = Dialog(Style { flow: :row, gap: 8 }), texts = List<BoxId>()
  for words in [2, 3, 4] { texts.push(dialog.add(dialog.root(), text(words), style)) }
  (dialog, texts)
}

// Returns the x and the width of each widget's box.
fn spans(layout: Layout) -> List<(Int, Int)> { content_rects(layout).map(rect => (rect.0, rect.2)) }

fn tops(layout: Layout) -> List<Int> { content_rects(layout).map(rect => rect.1) }
fn size(layout: Layout) -> (Int, Int) { (layout.boxes[0].rect.width, layout.boxes[0].rect.height) }

test "a hidden box isn't listed, leaves no gap, and comes back without being measured" {
  var (dialog, texts) = three_texts()
  first = dialog.layout(none, none)
  expect size(first).0 == 106

  dialog.hide(texts[1])
  two = dialog.layout(none, none)
  expect two.boxes.size == 3 and spans(two) == [(0, 20), (28, 40)] and dialog.asked == Asked {}
  expect dialog.widths() == Extent { min: 68, natural: 68 } and dialog.asked == Asked {}

  dialog.hide(texts[0])
  expect spans(dialog.layout(none, none)) == [(0, 40)] and dialog.asked == Asked {}

  dialog.hide(texts[2])
  empty = dialog.layout(none, none)
  expect empty.boxes.size == 1 and size(empty) == (0, 0) and dialog.asked == Asked {}

  for box in texts { dialog.show(box) }
  expect dialog.layout(none, none) == first and dialog.asked == Asked {}
}

test "a hidden box has no weight, and keeps the height that it was measured at" {
  var (dialog, texts) = three_texts(Style { grow: 1 })
  first = dialog.layout(200, none)
  expect spans(first) == [(0, 51), (59, 62), (129, 71)]

  dialog.hide(texts[1])
  expect spans(dialog.layout(200, none)) == [(0, 86), (94, 106)]

  dialog.show(texts[1])
  expect dialog.layout(200, none) == first and dialog.asked == Asked { heights: [0, 2] }
}

test "a hidden text gives no baseline" {
  var dialog = Dialog(by_baseline)
  _ = dialog.add(dialog.root(), text(2))
  column = dialog.tree.add_box(dialog.root(), Style {})
  tall = dialog.add(column, :label(40, 30))
  _ = dialog.add(column, text(2))
  expect tops(dialog.layout(none, none)) == [18, 0, 40]

  dialog.hide(tall)
  layout = dialog.layout(none, none)
  expect tops(layout) == [0, 0] and size(layout).1 == 16
}

test "content that's added or changed while it's hidden is measured when it's shown" {
  var dialog = Dialog(Style { gap: 8 })
  _ = dialog.add(dialog.root(), text(2))
  column = dialog.tree.add_box(dialog.root(), hidden)
  long = dialog.add(column, text(9))
  _ = dialog.add(column, text(3), hidden)
  expect size(dialog.layout(none, none)) == (20, 16)
  expect dialog.asked == Asked { widths: [0], heights: [0] }

  dialog.change(long, 1, text(5))
  expect size(dialog.layout(none, none)) == (20, 16) and dialog.asked == Asked {}

  dialog.show(column)
  layout = dialog.layout(none, none)
  expect layout.boxes.size == 4 and size(layout) == (50, 40) and tops(layout) == [0, 24]

  // The root's own text is stretched to a new width.
  expect dialog.asked == Asked { widths: [1], heights: [0, 1] }
}

test "the root can't be hidden" {
  var (dialog, _) = three_texts()
  root = dialog.root()
  before = dialog.layout(none, none)
  expect dialog.hide(root) fails :is_root
  expect dialog.tree.set_style(root, Style { ..hidden, gap: -1 }) fails :bad_style
  expect dialog.tree.set_style(root, Style { ..hidden, width_group: 1 }) fails :is_root
  expect dialog.layout(none, none) == before and dialog.asked == Asked {}
}

test "a move's position counts hidden children" {
  var (dialog, texts) = three_texts()
  _ = dialog.layout(none, none)
  dialog.hide(texts[0])
  _ = dialog.layout(none, none)
  dialog.tree.move(texts[2], dialog.root(), 1)
  expect spans(dialog.layout(none, none)) == [(0, 40), (48, 30)]

  dialog.show(texts[0])
  expect spans(dialog.layout(none, none)) == [(0, 20), (28, 40), (76, 30)]
}

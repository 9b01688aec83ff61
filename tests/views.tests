// A label beside a view, a frame or a nested row. A view is any box that clips its height, and a
// frame is any other box that shows one inside it.

import ../src/node { BoxId }
import ../src/place { Overflow }
import ../src/style { Edges, Sizing, Style }
import ./dialog { Asked, Dialog, Widget, baselines, by_baseline, rect, text }

const one_line: Widget = :label(16, 12)

// A row that aligns by baseline, and starts with a label. So the label is box 1 of a layout, and
// its neighbor is box 2.
fn labeled_row(label: Widget = one_line) -> Dialog {
  var dialog = Dialog(by_baseline)
  _ = dialog.add(dialog.root(), label)
  dialog
}

const scrolls = Sizing { clips: true }
const shrinking_view = Style { height: scrolls, shrink: 1 }

fn view_up_to(most: Int) -> Style { Style { height: Sizing { ..scrolls, max: most } } }

// Adds a view that holds a picture and then a line of text, and returns the picture.
fn add_article(edit dialog: Dialog, parent: BoxId, style: Style, picture_height: Int) -> BoxId {
  view = dialog.tree.add_box(parent, style)
  picture = dialog.add(view, :picture(40, picture_height))
  _ = dialog.add(view, one_line)
  picture
}

test "a label doesn't follow text that a view cuts off" {
  var dialog = labeled_row()
  _ = add_article(edit dialog, dialog.root(), view_up_to(150), 1000)

  layout = dialog.layout(200, 200)
  expect rect(layout, 1) == (0, 0, 40, 16) and rect(layout, 2) == (40, 0, 40, 150)
  expect layout.boxes[2].overflow.bottom == 866 and baselines(layout) == [12, 1012]
  expect layout.overflow == Overflow {} and layout.min_height == 16
}

test "a baseline on a view's bottom edge counts, until a change takes it out of sight" {
  var dialog = labeled_row()
  picture = add_article(edit dialog, dialog.root(), view_up_to(150), 138)
  on_edge = dialog.layout(200, none)
  expect rect(on_edge, 1).1 == 138 and baselines(on_edge) == [150, 150]
  expect rect(on_edge, 0).3 == 154

  dialog.change(picture, 1, :picture(40, 139))
  below = dialog.layout(200, none)
  expect rect(below, 1).1 == 0 and rect(below, 0).3 == 150

  dialog.change(picture, 1, :picture(40, 138))
  expect dialog.layout(200, none) == on_edge
}

test "a label beside an empty list is at the top, and stays there when an item arrives" {
  var dialog = labeled_row()
  style = Style { width: Sizing { min: 40 }, height: Sizing { clips: true, preferred: 150 } }
  list = dialog.tree.add_box(dialog.root(), style)

  layout = dialog.layout(200, 100)
  expect rect(layout, 1).1 == 0 and rect(layout, 2) == (40, 0, 40, 100)
  expect layout.overflow == Overflow {} and layout.boxes.all(box => box.overflow == Overflow {})

  _ = dialog.add(list, one_line)
  expect rect(dialog.layout(200, 100), 1).1 == 0
}

test "a column passes over a view that cuts off its text" {
  var dialog = labeled_row()
  column = dialog.tree.add_box(dialog.root(), Style {})
  _ = add_article(edit dialog, column, view_up_to(50), 1000)
  _ = dialog.add(column, one_line)

  layout = dialog.layout(200, none)
  expect rect(layout, 1).1 == 50 and baselines(layout) == [62, 1012, 62]
  expect rect(layout, 0).3 == 66
}

test "content that cuts off its own text goes to the start, and still reports its baseline" {
  var dialog = labeled_row()
  _ = dialog.add(dialog.root(), :label(40, 30), view_up_to(29))

  layout = dialog.layout(200, none)
  expect rect(layout, 1).1 == 0 and rect(layout, 2) == (40, 0, 40, 29)
  expect baselines(layout) == [12, 30]
}

test "a frame whose only text is cut off goes to the start" {
  var dialog = labeled_row()
  frame = dialog.tree.add_box(dialog.root(), Style {})
  _ = add_article(edit dialog, frame, view_up_to(50), 1000)
  expect baselines(dialog.layout(200, none)) == [12, 1012]
}

// Adds a view with 4 of padding at the top, which holds 20 texts.
fn add_list(edit dialog: Dialog, height: Sizing = scrolls) {
  list = dialog.tree.add_box(dialog.root(), Style { height, padding: Edges { top: 4 } })
  for _ in 0..20 { _ = dialog.add(list, one_line) }
}

test "a list beside a label shrinks with the window, and scrolls" {
  var dialog = labeled_row()
  add_list(edit dialog)

  layout = dialog.layout(200, 100)
  expect rect(layout, 1).1 == 4 and baselines(layout)[..2] == [16, 16]
  expect rect(layout, 2) == (40, 0, 40, 100) and layout.boxes[2].overflow.bottom == 224
  expect layout.overflow == Overflow {} and layout.min_height == 20

  natural = dialog.layout(200, none)
  expect rect(natural, 0).3 == 324 and rect(natural, 2).3 == 324
  expect rect(dialog.layout(200, 500), 2).3 == 324

  tiny = dialog.layout(200, 10)
  expect rect(tiny, 0).3 == 20 and rect(tiny, 2).3 == 20 and tiny.overflow.bottom == 10
}

test "a list that's lowered to its label's baseline has that much less room" {
  var dialog = labeled_row(:label(40, 30))
  add_list(edit dialog)

  layout = dialog.layout(200, 100)
  expect rect(layout, 2) == (40, 14, 40, 86) and layout.boxes[2].overflow.bottom == 238
  expect baselines(layout)[..2] == [30, 30] and layout.min_height == 40
}

test "a list stops at its minimum or its baseline, whichever leaves it taller" {
  (least, expected) = each((0, 16), (16, 16), (50, 50))
  var dialog = labeled_row(:label(12, 12))
  add_list(edit dialog, Sizing { ..scrolls, min: least })

  layout = dialog.layout(200, 0)
  expect rect(layout, 2) == (40, 0, 40, expected) and layout.min_height == expected
}

test "a list may stop with its baseline in its bottom padding" {
  var dialog = labeled_row(text(4))
  list =
    dialog.tree.add_box(dialog.root(), Style { height: scrolls, padding: Edges { bottom: 12 } })
  for _ in 0..3 { _ = dialog.add(list, text(4)) }

  layout = dialog.layout(200, 16)
  expect rect(layout, 2) == (40, 0, 40, 16)
  expect layout.boxes[2].inner.height == 4 and layout.boxes[2].overflow.bottom == 44
  expect baselines(layout)[..2] == [12, 12] and layout.overflow == Overflow {}
}

test "content that clips shrinks too, whatever its style says of children" {
  var dialog = labeled_row()
  _ = dialog.add(dialog.root(), :label(300, 12), Style {
    height: scrolls,
    flow: :row,
    justify: :end,
  })

  layout = dialog.layout(200, 100)
  expect rect(layout, 2) == (40, 0, 40, 100) and layout.boxes[2].overflow.bottom == 200
}

test "a view whose text is centered keeps its natural height" {
  var dialog = labeled_row()
  style = Style { height: Sizing { ..scrolls, preferred: 60 }, justify: :center }
  _ = dialog.add(dialog.tree.add_box(dialog.root(), style), one_line)

  layout = dialog.layout(200, 40)
  expect rect(layout, 2).3 == 60 and baselines(layout) == [34, 34] and layout.overflow.bottom == 20
}

// Returns how tall a view that prefers 200 is in a window of 100. It holds a picture, a text that
// may be in a column of its own, and another picture that shrinks.
fn squeezed_height(view: Style, picture: Style, first: Style, is_nested: Bool) -> Int {
  var dialog = labeled_row()
  box = dialog.tree.add_box(dialog.root(), Style {
    ..view,
    height: Sizing { ..scrolls, preferred: 200 },
  })

  _ = dialog.add(box, :picture(40, 10), picture)
  _ = if is_nested {
    dialog.add(dialog.tree.add_box(box, first), one_line)
  } else {
    dialog.add(box, one_line, first)
  }

  _ = dialog.add(box, :picture(40, 10), Style { shrink: 1 })
  rect(dialog.layout(200, 100), 2).3
}

test "a view only shrinks if its first text can't move" {
  plain = Style {}
  weighted = each(Style { grow: 1 }, Style { shrink: 1 })
  expect squeezed_height(plain, plain, plain, is_nested: true) == 100
  expect squeezed_height(plain, plain, weighted, is_nested: false) == 100
  expect squeezed_height(plain, plain, weighted, is_nested: true) == 200
  expect squeezed_height(plain, weighted, plain, is_nested: false) == 200
  expect squeezed_height(Style { flow: :row }, plain, plain, is_nested: false) == 200
  expect squeezed_height(Style { justify: :space_between }, plain, plain, is_nested: false) == 200
}

const centered = Style { align_self: :center }

test "a nested row is aligned by its text that's aligned by baseline, and not by a badge" {
  var dialog = labeled_row()
  row = dialog.tree.add_box(dialog.root(), by_baseline)
  _ = dialog.add(row, :label(8, 6), centered)
  _ = dialog.add(row, :label(40, 30))

  layout = dialog.layout(200, none)
  expect rect(layout, 1).1 == 18 and baselines(layout) == [30, 22, 30]
}

test "a picture or a cut-off text that's aligned by baseline doesn't outrank a badge" {
  var dialog = labeled_row()
  row = dialog.tree.add_box(dialog.root(), by_baseline)
  _ = dialog.add(row, :label(8, 6), centered)
  _ = dialog.add(row, :picture(10, 40))
  _ = dialog.add(row, :label(40, 30), view_up_to(20))
  expect baselines(dialog.layout(200, none)) == [22, 22, 30]
}

test "a wrapping row's baseline comes from its first line that has text" {
  (width, expected) = each((40, 56), (80, 80))
  var dialog = labeled_row()
  style = Style { ..by_baseline, flow: :wrapping_row, width: Sizing { preferred: width } }
  row = dialog.tree.add_box(dialog.root(), style)
  _ = dialog.add(row, :picture(width, 50))
  _ = dialog.add(row, :label(8, 6), centered)
  _ = dialog.add(row, :label(40, 30))
  expect baselines(dialog.layout(200, none))[0] == expected
}

test "a row that comes to align by baseline finds the text in boxes that it has laid out" {
  var dialog = labeled_row()
  dialog.tree.set_style(dialog.root(), Style { flow: :row })
  column = dialog.tree.add_box(dialog.root(), Style {})
  _ = add_article(edit dialog, column, view_up_to(150), 100)
  expect baselines(dialog.layout(200, none)) == [12, 112]

  dialog.tree.set_style(dialog.root(), by_baseline)
  expect baselines(dialog.layout(200, none)) == [112, 112] and dialog.asked == Asked {}
}

fn empty_list(height: Int) -> Style {
  Style { width: Sizing { min: 40 }, height: Sizing { ..scrolls, preferred: height } }
}

test "a label beside a framed list is at the top, and stays there when an item arrives" {
  var dialog = labeled_row(), frame = dialog.root()
  for _ in 0..each(1, 2) { frame = dialog.tree.add_box(frame, Style {}) }
  list = dialog.tree.add_box(frame, empty_list(150))

  empty = dialog.layout(200, 200)
  expect rect(empty, 1).1 == 0 and rect(empty, 2) == (40, 0, 40, 150)

  _ = dialog.add(list, one_line)
  filled = dialog.layout(200, 200)
  expect rect(filled, 1).1 == 0 and rect(filled, 2) == (40, 0, 40, 150)
}

test "a column is only a frame while its view is shown" {
  var dialog = labeled_row()
  column = dialog.tree.add_box(dialog.root(), Style {})
  _ = dialog.add(column, :picture(40, 30))
  list = dialog.tree.add_box(column, empty_list(20))
  first = dialog.layout(200, none)
  expect rect(first, 1).1 == 0 and rect(first, 0).3 == 50

  dialog.hide(list)
  plain = dialog.layout(200, none)
  expect rect(plain, 1).1 == 18 and rect(plain, 0).3 == 34

  dialog.show(list)
  expect dialog.layout(200, none) == first
}

test "a frame follows the window while it has no text, and keeps its natural height with some" {
  var dialog = labeled_row()
  frame = dialog.tree.add_box(dialog.root(), Style {})
  list = dialog.tree.add_box(frame, Style { ..empty_list(150), shrink: 1 })
  expect rect(dialog.layout(200, 100), 2) == (40, 0, 40, 100)

  _ = dialog.add(list, one_line)
  filled = dialog.layout(200, 100)
  expect rect(filled, 2) == (40, 0, 40, 150) and filled.overflow.bottom == 50
}

const up_to_50 = Sizing { max: 50 }

test "a label doesn't follow text that's below a frame" {
  var dialog = labeled_row()
  height = each(up_to_50, Sizing { preferred: 50 })
  frame = dialog.tree.add_box(dialog.root(), Style { height })
  _ = add_article(edit dialog, frame, shrinking_view, 1000)

  layout = dialog.layout(200, 200)
  expect rect(layout, 1) == (0, 0, 40, 16) and layout.boxes[3].overflow.bottom == 966
  expect rect(layout, 2) == (40, 0, 40, 50) and rect(layout, 3) == (40, 0, 40, 50)
  expect layout.overflow == Overflow {} and layout.min_height == 16
}

test "a baseline on a frame's bottom edge counts, until a change takes it below" {
  var dialog = labeled_row()
  frame = dialog.tree.add_box(dialog.root(), Style { height: up_to_50 })
  picture = add_article(edit dialog, frame, shrinking_view, 38)
  on_edge = dialog.layout(200, none)
  expect rect(on_edge, 1).1 == 38 and baselines(on_edge) == [50, 50] and rect(on_edge, 0).3 == 54

  dialog.change(picture, 1, :picture(40, 39))
  below = dialog.layout(200, none)
  expect rect(below, 1).1 == 0 and rect(below, 0).3 == 50
}

test "a column passes over a frame whose text is below it" {
  var dialog = labeled_row()
  column = dialog.tree.add_box(dialog.root(), Style {})
  frame = dialog.tree.add_box(column, Style { height: up_to_50 })
  _ = add_article(edit dialog, frame, shrinking_view, 1000)
  _ = dialog.add(column, one_line)

  layout = dialog.layout(200, none)
  expect rect(layout, 1).1 == 50 and baselines(layout) == [62, 1012, 62]
  expect rect(layout, 0).3 == 66
}

test "a frame doesn't look for a later text, or ask whether its view covers the first" {
  (picture_height, label_y) = each((1000, 0), (38, 38))
  var dialog = labeled_row()
  frame = dialog.tree.add_box(dialog.root(), Style { height: up_to_50 })
  _ = add_article(edit dialog, frame, shrinking_view, picture_height)
  _ = dialog.layout(200, none)
  _ = dialog.add(frame, one_line)

  layout = dialog.layout(200, none)
  expect rect(layout, 1).1 == label_y and rect(layout, 3).3 == 34
}

test "a box whose text is below it has none just while it's a frame" {
  var dialog = labeled_row()
  column = dialog.tree.add_box(dialog.root(), Style {})
  _ = dialog.add(column, :label(16, 30))
  inner = dialog.tree.add_box(dialog.tree.add_box(column, Style {}), Style {})
  plain = dialog.layout(200, none)
  expect baselines(plain) == [30, 30]

  dialog.tree.set_style(inner, Style { height: scrolls })
  expect baselines(dialog.layout(200, none)) == [12, 30]

  dialog.tree.set_style(inner, Style {})
  expect dialog.layout(200, none) == plain
}

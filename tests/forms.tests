// A label beside a view or a nested row. A view is any box that clips its height.

import ../flex { Layout }
import ../src/node { BoxId }
import ../src/place { Overflow }
import ../src/style { Sizing, Style }
import ./dialog { Dialog, Widget }

const by_baseline = Style { flow: :row, align: :baseline }
const text: Widget = :label(16, 12)

// A row that aligns by baseline, and starts with a label. So the label is box 1 of a layout, and
// its neighbor is box 2.
fn form(label: Widget = text) -> Dialog {
  var dialog = Dialog(by_baseline)
  _ = dialog.add(dialog.root(), label)
  dialog
}

fn view_up_to(most: Int) -> Style { Style { height: Sizing { clips: true, max: most } } }

// Adds a view that holds a picture and then a text, and returns the picture.
fn add_article(edit dialog: Dialog, parent: BoxId, most: Int, picture_height: Int) -> BoxId {
  view = dialog.tree.add_box(parent, view_up_to(most))
  picture = dialog.add(view, :picture(40, picture_height))
  _ = dialog.add(view, text)
  picture
}

fn rect(layout: Layout, index: Int) -> (Int, Int, Int, Int) {
  box = layout.boxes[index].rect
  (box.x, box.y, box.width, box.height)
}

fn baselines(layout: Layout) -> List<Int> { layout.boxes.filter_map(box => box.baseline) }

test "a label doesn't follow text that a view hides" {
  var dialog = form()
  _ = add_article(edit dialog, dialog.root(), 150, 1000)

  layout = dialog.layout(200, 200)
  expect rect(layout, 1) == (0, 0, 40, 16) and rect(layout, 2) == (40, 0, 40, 150)
  expect layout.boxes[2].overflow.bottom == 866 and baselines(layout) == [12, 1012]
  expect layout.overflow == Overflow {} and layout.min_height == 16
}

test "a baseline on a view's bottom edge counts, until a change takes it out of sight" {
  var dialog = form()
  picture = add_article(edit dialog, dialog.root(), 150, 138)
  on_edge = dialog.layout(200, none)
  expect rect(on_edge, 1).1 == 138 and baselines(on_edge) == [150, 150]
  expect rect(on_edge, 0).3 == 154

  dialog.change(picture, 1, :picture(40, 139))
  hidden = dialog.layout(200, none)
  expect rect(hidden, 1).1 == 0 and rect(hidden, 0).3 == 150

  dialog.change(picture, 1, :picture(40, 138))
  expect dialog.layout(200, none) == on_edge
}

test "a label beside an empty list is at the top, and stays there when an item arrives" {
  var dialog = form()
  style = Style { width: Sizing { min: 40 }, height: Sizing { clips: true, preferred: 150 } }
  list = dialog.tree.add_box(dialog.root(), style)

  layout = dialog.layout(200, 100)
  expect rect(layout, 1).1 == 0 and rect(layout, 2) == (40, 0, 40, 100)
  expect layout.overflow == Overflow {} and layout.boxes.all(box => box.overflow == Overflow {})

  _ = dialog.add(list, text)
  expect rect(dialog.layout(200, 100), 1).1 == 0
}

test "a column passes over a view that hides its text" {
  var dialog = form()
  column = dialog.tree.add_box(dialog.root(), Style {})
  _ = add_article(edit dialog, column, 50, 1000)
  _ = dialog.add(column, text)

  layout = dialog.layout(200, none)
  expect rect(layout, 1).1 == 50 and baselines(layout) == [62, 1012, 62]
  expect rect(layout, 0).3 == 66
}

test "content that hides its own text goes to the start, and still reports its baseline" {
  var dialog = form()
  _ = dialog.add(dialog.root(), :label(40, 30), view_up_to(29))

  layout = dialog.layout(200, none)
  expect rect(layout, 1).1 == 0 and rect(layout, 2) == (40, 0, 40, 29)
  expect baselines(layout) == [12, 30]
}

test "a plain box whose only text is hidden stands on the baseline" {
  var dialog = form()
  _ = add_article(edit dialog, dialog.tree.add_box(dialog.root(), Style {}), 50, 1000)
  expect baselines(dialog.layout(200, none)) == [50, 1012]
}

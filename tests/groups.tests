// Boxes that share one width.

import ../flex { Layout }
import ../src/content { Height }
import ../src/line { Extent }
import ../src/node { BoxId }
import ../src/style { Edges, Sizing, Style }
import ./dialog { Asked, Dialog, by_baseline, content_rects, rect, text }

const label = Style { width_group: 1, shrink: 1 }
const form_row = Style { ..by_baseline, gap: 8 }

data Form { rows: List<BoxId> = [], labels: List<BoxId> = [] }

// Adds README.md's form: three rows, each with a label and then a field. So the labels are widgets
// 0, 2 and 4.
fn add_form(edit dialog: Dialog, parent: BoxId) -> Form {
  var form = Form {}
  for words in [4, 9, 6] {
    row = dialog.tree.add_box(parent, form_row)
    form.rows.push(row)
    form.labels.push(dialog.add(row, text(words), label))
    _ = dialog.add(row, text(6), Style { width: Sizing { min: 60 }, grow: 1, shrink: 1 })
  }

  form
}

fn new_form() -> (Dialog, Form) {
  var dialog = Dialog(Style {})
  form = add_form(edit dialog, dialog.root())
  (dialog, form)
}

// Returns the width of each widget's box, in drawing order.
fn widths(layout: Layout) -> List<Int> { content_rects(layout).map(rect => rect.2) }

fn label_heights(layout: Layout) -> List<Int> { [0, 2, 4].map(i => content_rects(layout)[i].3) }

// Every label is this wide, and every field starts a gap after it.
fn expect_lined_up(layout: Layout, label_width: Int, field_width: Int) {
  for i, (x, _, width, _) in content_rects(layout) {
    expect (x, width) == if i % 2 == 0 { (0, label_width) } else { (label_width + 8, field_width) }
  }
}

test "a form's fields line up after its widest label" {
  var (dialog, _) = new_form()
  expect_lined_up(dialog.layout(300, none), 90, 202)
  expect dialog.layout(300, none).min_width == 78
  expect dialog.widths() == Extent { min: 78, natural: 158 }
}

test "labels narrow when they must, and are only measured at the width that they end up with" {
  var (dialog, form) = new_form()
  narrow = dialog.layout(120, none)
  expect_lined_up(narrow, 52, 60)
  expect label_heights(narrow) == [16, 32, 32] and narrow.overflow.right == 0
  expect dialog.asked == Asked { widths: [0, 1, 2, 3, 4, 5], heights: [0, 1, 2, 3, 4, 5] }

  expect dialog.widths() == Extent { min: 78, natural: 158 } and dialog.asked == Asked {}
  expect dialog.layout(120, none) == narrow and dialog.asked == Asked {}

  expect_lined_up(dialog.layout(50, none), 10, 60)
  expect dialog.layout(50, none).overflow.right == 28

  dialog.tree.set_style(form.labels[2], Style { ..label, shrink: 0 })
  rigid = dialog.layout(100, none)
  expect_lined_up(rigid, 60, 60)
  expect rigid.min_width == 128 and rigid.overflow.right == 28
}

test "a group follows its members, and only what changes is measured" {
  var (dialog, form) = new_form()
  before = dialog.layout(300, none)
  dialog.change(form.labels[0], 0, text(5))
  expect dialog.layout(300, none) == before and dialog.asked == Asked { widths: [0], heights: [0] }

  dialog.change(form.labels[1], 2, text(2))
  expect_lined_up(dialog.layout(300, none), 60, 232)
  expect dialog.asked == Asked { widths: [2], heights: [0, 1, 2, 3, 4, 5] }

  dialog.tree.remove(form.rows[2])
  expect_lined_up(dialog.layout(300, none), 50, 242)
}

test "one member's maximum holds its group, unless another's minimum beats it" {
  var (dialog, form) = new_form()
  dialog.tree.set_style(form.labels[0], Style { ..label, width: Sizing { max: 70 } })
  expect_lined_up(dialog.layout(300, none), 70, 222)
  expect label_heights(dialog.layout(300, none)) == [16, 32, 16]

  dialog.tree.set_style(form.labels[2], Style { ..label, width: Sizing { min: 80 } })
  expect_lined_up(dialog.layout(300, none), 80, 212)
}

fn buttons() -> Dialog {
  var dialog = Dialog(Style { flow: :wrapping_row, gap: 8 })
  button = Style { ..label, grow: 1, padding: Edges { left: 5, right: 5 } }
  for words in [2, 7, 4] { _ = dialog.add(dialog.root(), text(words), button) }
  dialog
}

test "members don't grow, and a row wraps by their group's width" {
  var dialog = buttons()
  expect dialog.widths().natural == 256
  expect content_rects(dialog.layout(400, none))
    == [(0, 0, 80, 16), (88, 0, 80, 16), (176, 0, 80, 16)]
  expect content_rects(dialog.layout(200, none))
    == [(0, 0, 80, 16), (88, 0, 80, 16), (0, 16, 80, 16)]
  expect content_rects(dialog.layout(60, none))
    == [(0, 0, 60, 16), (0, 16, 60, 32), (0, 48, 60, 16)]
}

test "a group with a lower number gets its width first" {
  var dialog = Dialog(Style {})
  for (first, second) in [(8, 3), (2, 6)] {
    row = dialog.tree.add_box(dialog.root(), Style { flow: :row })
    _ = dialog.add(row, text(first), label)
    _ = dialog.add(row, text(second), Style { ..label, width_group: 2 })
  }

  _ = dialog.add(dialog.root(), text(5), Style { ..label, width_group: 3 })
  expect widths(dialog.layout(200, none)) == [80, 60, 80, 60, 50]
  expect widths(dialog.layout(110, none)) == [80, 30, 80, 30, 50]
  expect widths(dialog.layout(70, none)) == [60, 10, 60, 10, 50]
}

test "members in one row leave a pixel over rather than differ" {
  var dialog = Dialog(Style { flow: :row })
  for words in [8, 3] { _ = dialog.add(dialog.root(), text(words), label) }
  expect dialog.layout(101, none).boxes.map(box => box.rect.width) == [101, 50, 50]
}

test "a box's maximum narrows the groups inside it, unless it clips" {
  var dialog = Dialog(Style {})
  column = dialog.tree.add_box(dialog.root(), Style { width: Sizing { max: 130 } })
  _ = add_form(edit dialog, column)
  layout = dialog.layout(each(300, none), none)
  expect layout.boxes[1].rect.width == 130
  expect_lined_up(layout, 62, 60)
  expect dialog.widths() == Extent { min: 78, natural: 130 }

  dialog.tree.set_style(column, Style { width: Sizing { max: 130, clips: true } })
  expect_lined_up(dialog.layout(300, none), 90, 60)
  expect dialog.layout(300, none).boxes[1].overflow.right == 28
}

test "a box's preferred width doesn't narrow the groups inside it, as its maximum does" {
  var dialog = Dialog(Style { flow: :row })
  sidebar = dialog.tree.add_box(dialog.root(), Style { width: Sizing { preferred: 120 } })
  _ = add_form(edit dialog, sidebar)
  _ = dialog.add(dialog.root(), text(30), Style { grow: 1, shrink: 1 })

  wide = dialog.layout(170, none)
  expect rect(wide, 1).2 == 158 and widths(wide)[..6] == [90, 60, 90, 60, 90, 60]
  expect content_rects(wide)[6] == (158, 0, 12, 480)

  dialog.tree.set_style(sidebar, Style { width: Sizing { preferred: 120, max: 120 } })
  held = dialog.layout(170, none)
  expect rect(held, 1).2 == 120 and widths(held)[..6] == [52, 60, 52, 60, 52, 60]
  expect content_rects(held)[6] == (120, 0, 50, 96)
}

test "a limit that's already passed may be passed by that much and no more" {
  (most, window): (Int?, Int) = each((50, 300), (none, 50))
  var dialog = Dialog(Style { width: Sizing { max: most } })
  _ = add_form(edit dialog, dialog.root())
  _ = dialog.tree.add_box(dialog.root(), Style { width: Sizing { min: 100 } })
  expect_lined_up(dialog.layout(window, none), 32, 60)
}

test "the window narrows a group inside a clipping box only if that box can't shrink" {
  (shrink, label_width) = each((1, 90), (0, 52))
  var dialog = Dialog(Style { flow: :row })
  clipping = dialog.tree.add_box(dialog.root(), Style { width: Sizing { clips: true }, shrink })
  _ = add_form(edit dialog, clipping)
  expect_lined_up(dialog.layout(120, none), label_width, 60)
  expect dialog.layout(120, none).overflow.right == 0
}

test "a box with no shrink in a row lets the window narrow a group, even around one that clips" {
  (shrink, preferred, label_width): (Int, Int?, Int) =
    each((0, none, 52), (1, none, 90), (0, 100, 90))
  var dialog = Dialog(Style { flow: :row })
  column = dialog.tree.add_box(dialog.root(), Style { shrink })
  clipping =
    dialog.tree.add_box(column, Style { width: Sizing { clips: true, preferred }, shrink: 1 })
  _ = add_form(edit dialog, clipping)
  expect_lined_up(dialog.layout(120, none), label_width, 60)
}

test "a member isn't stretched across, and its contents are laid out in its group's width" {
  var dialog = Dialog(Style {})
  _ = dialog.add(dialog.root(), text(9), label)
  row = dialog.tree.add_box(dialog.root(), Style { ..label, flow: :row })
  first = dialog.add(row, text(2))
  _ = dialog.add(row, text(1), Style { grow: 1 })
  expect widths(dialog.layout(300, none)) == [90, 20, 70]

  dialog.change(first, 1, text(11))
  expect widths(dialog.layout(300, none)) == [120, 110, 10]
}

test "a hidden member still counts toward its group's widths, until it's removed" {
  var (dialog, form) = new_form()
  _ = dialog.layout(300, none)
  dialog.hide(form.rows[1])
  layout = dialog.layout(300, none)
  expect_lined_up(layout, 90, 202)
  expect layout.boxes.size == 7 and layout.boxes[4].rect.y == 16 and dialog.asked == Asked {}

  dialog.tree.set_style(form.labels[1], Style { ..label, shrink: 0 })
  expect dialog.widths() == Extent { min: 158, natural: 158 } and dialog.asked == Asked {}

  dialog.tree.remove(form.rows[1])
  expect_lined_up(dialog.layout(300, none), 60, 232)
}

test "fields move right when the row that narrowed their labels is hidden" {
  var (dialog, form) = new_form()
  field = dialog.layout(300, none).boxes[6].box
  dialog.tree.set_style(field, Style { ..dialog.tree.style(field), width: Sizing { min: 230 } })
  expect_lined_up(dialog.layout(300, none), 62, 230)

  dialog.hide(form.rows[1])
  expect_lined_up(dialog.layout(300, none), 90, 202)
}

test "fields move left when the row that held the window open is hidden" {
  var (dialog, _) = new_form()
  wide = dialog.tree.add_box(dialog.root(), Style { width: Sizing { min: 300 } })
  expect_lined_up(dialog.layout(120, none), 90, 202)

  dialog.hide(wide)
  expect_lined_up(dialog.layout(120, none), 52, 60)
}

test "fields move when a part of a member is hidden" {
  var (dialog, form) = new_form()
  column = dialog.tree.add_box(form.rows[0], label)
  dialog.tree.move(column, form.rows[0], 0)
  dialog.tree.remove(form.labels[0])
  _ = dialog.add(column, text(4))
  error_line = dialog.add(column, text(15))
  expect content_rects(dialog.layout(300, none))[2].0 == 158

  dialog.hide(error_line)
  expect content_rects(dialog.layout(300, none))[1].0 == 98
}

test "the maximum of a hidden box around a member narrows nothing, but the member's own does" {
  var (dialog, form) = new_form()
  dialog.tree.set_style(form.rows[1], Style { ..form_row, width: Sizing { max: 130 } })
  expect widths(dialog.layout(300, none)) == [62, 230, 62, 60, 62, 230]

  dialog.hide(form.rows[1])
  expect widths(dialog.layout(300, none)) == [90, 202, 90, 202]

  dialog.tree.set_style(form.labels[1], Style { ..label, width: Sizing { max: 50 } })
  expect_lined_up(dialog.layout(300, none), 50, 242)
}

test "a member that's added or changed while it's hidden is asked for its widths alone" {
  var (dialog, form) = new_form()
  var updated = copy dialog
  _ = updated.layout(300, none)
  updated.hide(form.rows[1])
  dialog.hide(form.rows[1])
  expect dialog.layout(300, none) == updated.layout(300, none)
  expect dialog.asked == Asked { widths: [0, 1, 2, 4, 5], heights: [0, 1, 4, 5] }

  dialog.change(form.labels[1], 2, text(7))
  expect_lined_up(dialog.layout(300, none), 70, 222)
  expect dialog.asked == Asked { widths: [2], heights: [0, 1, 4, 5] }
}

test "a hidden member's bad answer only fails a layout while its group has a member that's shown" {
  var (dialog, form) = new_form()
  _ = dialog.layout(300, none)
  dialog.hide(form.rows[1])
  dialog.change(form.labels[1], 2, :odd(Extent { min: -1, natural: 90 }, Height { height: 16 }))
  expect dialog.layout(300, none) fails :bad_measurement(2)

  dialog.hide(form.rows[0])
  dialog.hide(form.rows[2])
  expect dialog.layout(300, none).boxes.map(box => box.box) == [dialog.root()]
  expect dialog.asked == Asked {}

  dialog.change(form.labels[1], 2, text(7))
  dialog.show(form.rows[0])
  expect content_rects(dialog.layout(300, none)) == [(0, 0, 70, 16), (78, 0, 222, 16)]
}

test "a group isn't measured until one of its members is shown" {
  var dialog = Dialog(Style {})
  _ = add_form(edit dialog, dialog.tree.add_box(dialog.root(), Style { hidden: true }))
  other = dialog.add(dialog.root(), text(2), Style { width_group: 2 })
  expect widths(dialog.layout(300, none)) == [20]
  expect dialog.asked == Asked { widths: [6], heights: [6] }

  dialog.tree.set_style(other, label)
  expect widths(dialog.layout(300, none)) == [90]
  expect dialog.asked == Asked { widths: [0, 2, 4], heights: [6] }
}

test "a box that's hidden inside a member adds nothing to it, whether or not that's shown" {
  var dialog = Dialog(Style {})
  _ = dialog.add(dialog.root(), text(2), label)
  row = dialog.tree.add_box(dialog.root(), Style { ..form_row, width_group: 1 })
  _ = dialog.add(row, text(3))
  extra = dialog.add(row, text(4), Style { hidden: true })
  if each(false, true) { dialog.hide(row) }
  expect widths(dialog.layout(300, none))[0] == 30 and dialog.asked.widths == [0, 1]

  dialog.show(extra)
  expect widths(dialog.layout(300, none))[0] == 78 and dialog.asked.widths == [2]
}

test "the root can't be a member, and no member can be inside another" {
  var (dialog, form) = new_form()
  root = dialog.root()
  before = dialog.layout(300, none)
  member = Style { width_group: 2 }
  expect dialog.tree.set_style(root, member) fails :misplaced_member
  expect dialog.tree.set_style(form.rows[0], member) fails :misplaced_member
  expect dialog.layout(300, none) == before and dialog.asked == Asked {}

  column = dialog.tree.add_box(root, member)
  inner = dialog.tree.add_box(column, Style {})
  with_column = dialog.layout(300, none)
  parent = each(column, inner)
  expect dialog.add(parent, text(1), label) fails :misplaced_member
  expect dialog.tree.add_box(parent, member) fails :misplaced_member
  expect dialog.tree.move(form.rows[0], parent, 0) fails :misplaced_member
  expect dialog.tree.move(form.labels[0], parent, 0) fails :misplaced_member
  expect dialog.tree.set_style(inner, label) fails :misplaced_member
  expect dialog.layout(300, none) == with_column and dialog.asked == Asked {}
}

test "any other failure comes before a misplaced member" {
  var (dialog, form) = new_form()
  root = dialog.root()
  column = dialog.tree.add_box(form.rows[0], label)
  expect dialog.tree.set_style(root, Style { width_group: -1 }) fails :bad_style
  expect dialog.tree.add_box(column, Style { ..label, gap: -1 }) fails :bad_style
  expect dialog.tree.add_box(form.labels[0], label) fails :is_content
  expect dialog.tree.move(column, form.labels[0], 0) fails :is_content
  expect dialog.tree.move(root, column, 0) fails :is_root
  expect dialog.tree.move(column, column, 0) fails :inside_itself
  expect dialog.tree.move(form.rows[0], column, 0) fails :inside_itself
  expect dialog.tree.move(form.rows[1], column, 1) fails :bad_position
}

test "a member may change its group, and take in boxes that aren't members" {
  var (dialog, form) = new_form()
  column = dialog.tree.add_box(dialog.root(), label)
  dialog.tree.set_style(column, Style { width_group: 2_147_483_647 })
  dialog.tree.set_style(form.labels[0], Style {})
  dialog.tree.move(form.rows[0], column, 0)
  dialog.tree.set_style(column, Style {})
  dialog.tree.set_style(form.labels[0], label)
  expect dialog.tree.style(form.labels[0]) == label
}

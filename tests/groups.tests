// Boxes that share one width.

import ../src/node { BoxId }
import ../src/style { Sizing, Style }
import ./dialog { Asked, Dialog, Widget }

const label = Style { width_group: 1, shrink: 1 }
const form_row = Style { flow: :row, gap: 8, align: :baseline }

fn text(words: Size) -> Widget { :text(words, 16) }

data Form { rows: List<BoxId> = [], labels: List<BoxId> = [] }

// Adds three rows, each with a label and then a field. So the labels are widgets 0, 2 and 4.
fn add_form(edit dialog: Dialog, parent: BoxId) -> Form {
  var form = Form {}
  for words in [4, 9, 6] {
    row = dialog.tree.add_box(parent, form_row)
    form.rows.push(row)
    form.labels.push(dialog.add(row, text(words), label))
    _ = dialog.add(row, text(6), Style { width: Sizing { min: 60 }, grow: 1, shrink: 1 })
  }

  form
}

fn new_form() -> (Dialog, Form) {
  var dialog = Dialog(Style {})
  form = add_form(edit dialog, dialog.root())
  (dialog, form)
}

test "the root can't be a member, and no member can be inside another" {
  var (dialog, form) = new_form()
  root = dialog.root()
  before = dialog.layout(300, none)
  member = Style { width_group: 2 }
  expect dialog.tree.set_style(root, member) fails :misplaced_member
  expect dialog.tree.set_style(form.rows[0], member) fails :misplaced_member
  expect dialog.layout(300, none) == before and dialog.asked == Asked {}

  column = dialog.tree.add_box(root, member)
  inner = dialog.tree.add_box(column, Style {})
  with_column = dialog.layout(300, none)
  parent = each(column, inner)
  expect dialog.add(parent, text(1), label) fails :misplaced_member
  expect dialog.tree.add_box(parent, member) fails :misplaced_member
  expect dialog.tree.move(form.rows[0], parent, 0) fails :misplaced_member
  expect dialog.tree.move(form.labels[0], parent, 0) fails :misplaced_member
  expect dialog.tree.set_style(inner, label) fails :misplaced_member
  expect dialog.layout(300, none) == with_column and dialog.asked == Asked {}
}

test "any other failure comes before a misplaced member" {
  var (dialog, form) = new_form()
  root = dialog.root()
  column = dialog.tree.add_box(form.rows[0], label)
  expect dialog.tree.set_style(root, Style { width_group: -1 }) fails :bad_style
  expect dialog.tree.add_box(column, Style { ..label, gap: -1 }) fails :bad_style
  expect dialog.tree.add_box(form.labels[0], label) fails :is_content
  expect dialog.tree.move(column, form.labels[0], 0) fails :is_content
  expect dialog.tree.move(root, column, 0) fails :is_root
  expect dialog.tree.move(column, column, 0) fails :inside_itself
  expect dialog.tree.move(form.rows[0], column, 0) fails :inside_itself
  expect dialog.tree.move(form.rows[1], column, 1) fails :bad_position
}

test "a member may change its group, and take in boxes that aren't members" {
  var (dialog, form) = new_form()
  column = dialog.tree.add_box(dialog.root(), label)
  dialog.tree.set_style(column, Style { width_group: 2_147_483_647 })
  dialog.tree.set_style(form.labels[0], Style {})
  dialog.tree.move(form.rows[0], column, 0)
  dialog.tree.set_style(column, Style {})
  dialog.tree.set_style(form.labels[0], label)
  expect dialog.tree.style(form.labels[0]) == label
}

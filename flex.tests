import ./src/style { Edges, Sizing, max_number }

// Shows the tree's shape, as in "(1 (2 3))".
fn outline(tree: Tree, id: NodeId) -> Text {
  node = tree.nodes.at(id)
  if node.content is some(content) { return "{content.widget}" }
  "({node.children.map(child => outline(tree, child)).join(" ")})"
}

test "boxes are added, moved and removed" {
  var tree = Tree.new()
  first = tree.add_content(tree.root(), 1, Style {})
  group = tree.add_box(tree.root(), Style {})
  second = tree.add_content(group, 2, Style {})
  _ = tree.add_content(group, 3, Style {})
  expect outline(tree, tree.root_id) == "(1 (2 3))"

  tree.move(first, group, 1)
  expect outline(tree, tree.root_id) == "((2 1 3))"
  tree.move(second, group, 2)
  expect outline(tree, tree.root_id) == "((1 3 2))"

  tree.remove(group)
  expect outline(tree, tree.root_id) == "()" and tree.nodes.size() == 1
}

test "a removed box's id names nothing, even after others are added" {
  var tree = Tree.new()
  gone = tree.add_box(tree.root(), Style {})
  tree.remove(gone)
  _ = tree.add_box(tree.root(), Style {})

  box = each(gone, BoxId { number: 0 }, BoxId { number: u64.max_value() })
  expect tree.style(box) fails :no_such_box
  expect tree.set_style(box, Style {}) fails :no_such_box
  expect tree.add_box(box, Style {}) fails :no_such_box
  expect tree.move(box, tree.root(), 0) fails :no_such_box
  expect tree.content_changed(box) fails :no_such_box
  expect tree.remove(box) fails :no_such_box
}

test "an edit that would break the tree changes nothing" {
  var tree = Tree.new()
  outer = tree.add_box(tree.root(), Style {})
  inner = tree.add_box(outer, Style {})
  label = tree.add_content(inner, 1, Style {})

  expect tree.add_box(label, Style {}) fails :is_content
  expect tree.move(inner, label, 0) fails :is_content
  expect tree.move(outer, outer, 0) fails :inside_itself
  expect tree.move(outer, inner, 0) fails :inside_itself
  expect tree.move(tree.root(), inner, 0) fails :is_root
  expect tree.remove(tree.root()) fails :is_root
  expect tree.move(label, inner, 1) fails :bad_position
  expect tree.move(label, outer, 2) fails :bad_position
  expect tree.move(label, outer, -1) fails :bad_position
  expect outline(tree, tree.root_id) == "(((1)))"
}

test "a style with a number out of range is refused" {
  bad = each(-1, max_number + 1)
  sizing = each(Sizing { min: bad }, Sizing { preferred: bad }, Sizing { max: bad })
  padding =
    each(Edges { left: bad }, Edges { top: bad }, Edges { right: bad }, Edges { bottom: bad })
  styles = [
    Style { width: sizing },
    Style { height: sizing },
    Style { padding },
    Style { grow: bad },
    Style { shrink: bad },
    Style { gap: bad },
    Style { line_gap: bad },
    Style { width_group: bad },
  ]

  var tree = Tree.new()
  tree.set_style(tree.root(), Style { gap: max_number })
  for style in styles {
    expect tree.add_box(tree.root(), style) fails :bad_style
    expect tree.set_style(tree.root(), style) fails :bad_style
  }

  expect tree.style(tree.root()) == Style { gap: max_number } and tree.nodes.size() == 1
}

// Why the later passes of a layout keep what the earlier ones found out about its groups.

part of flex

// Both trees have been measured from the same answers, and no member's own widths have changed.
spec fn is_later(before: Tree, after: Tree) -> Bool {
  after.root_id == before.root_id
    and identical(after.parts, before.parts)
    and identical(after.hidden_members, before.hidden_members)
    and outline.are_twins_across(after.nodes, before.nodes)
    and compare.keeps_own_widths(before.nodes, after.nodes)
    and before.nodes.at(before.root_id).inner_widths is not none
    and after.nodes.at(after.root_id).inner_widths is not none
}

proof fn keeps_outline(before: Tree, after: Tree) {
  require is_later(before, after) and before.has_outline()
  claim after.has_outline()

  root = after.root_id
  outline.twins_share_an_outline(after.nodes, before.nodes, root, after.parts)
  hidden.twins_share_members(after.nodes, before.nodes, root, after.parts, after.hidden_members)
}

// `settled` is the tree as it was before its heights were worked out.
proof fn keeps_groups_and_hiding(
  settled: Tree,
  tree: Tree,
  width: Int?,
  height: Int?,
  min_width: Int,
) {
  spec root = tree.root_placement(width, height)

  require is_later(settled, tree) and compare.keeps_members(settled.nodes, tree.nodes)
  require settled.is_planned(width, min_width)
  require every box in root.all() { box.is_in(tree.nodes) and keeps_rules(box) }

  claim tree.is_planned(width, min_width) and keep_groups(tree.nodes, root.all())
  claim every box in root.all() { keeps_hiding(tree.nodes, box) }

  keeps_outline(settled, tree)
  rules.nothing_hidden_is_listed(tree.nodes, root)

  // The height pass leaves the members' widths alone, so they're still the planned ones.
  groups.stays_settled(settled.nodes, tree.nodes, tree.parts, tree.hidden_members, width, min_width)
  groups.members_share_widths(tree.nodes, tree.parts, tree.hidden_members, width, min_width, root)
}

// Why members can be given their widths, and still have them in the layout.

part of groups

// Only its parent relies on a member's width, and that has forgotten it.
proof fn stays_sound(before: Nodes, after: Nodes, id: NodeId, width: Int) {
  spec member = before.at(id)

  require is_sound(before)
    and are_same_dialog(before, after)
    and compare.differ_only_at(before, after, id)
  require after.at(id).group_width == width
    and identical(after.at(id), Node { ..member, group_width: after.at(id).group_width })
  require member.style.is_member()
    and member.inner_widths is some(inner)
    and width >= own_minimum(member.style, inner)
  require member.parent is some(parent)
    and before.has(parent)
    and before.at(parent).inner_widths is none

  claim is_sound(after)

  prove nesting.are_linked(after)
  prove every other: NodeId {
    if after.has(other) { sound.is_up_to_date(after, other) }
  }
}

pub proof fn stays_settled(
  before: Nodes,
  after: Nodes,
  parts: [Part],
  hidden: [Part],
  window: Int?,
  min_width: Int,
) {
  require is_sound(before) and are_same_dialog(before, after) and keeps_members(before, after)
  require is_settled(before, parts, hidden, window, min_width)
  claim is_settled(after, parts, hidden, window, min_width)
}

pub proof fn members_share_widths(
  nodes: Nodes,
  parts: [Part],
  hidden: [Part],
  window: Int?,
  min_width: Int,
  root: Placement,
) {
  require is_sound(nodes) and root.is_in(nodes) and not root.node.style.is_member()
  require is_outline(nodes, root.id, parts) and is_settled(nodes, parts, hidden, window, min_width)
  require every part in hidden { is_part(nodes, part) }
  require every box in root.all() { box.is_in(nodes) and keeps_rules(box) }
  claim keep_groups(nodes, root.all())

  outline.placements_are_listed(nodes, root.id, parts, root, 0)
  if parts.size == 0 { return }
  chosen = plan_if_any(parts, hidden, window) else return
  prove every box in root.all() {
    if box.node.style.is_member() { is_as_planned(nodes, chosen, box) }
  } by {
    member_is_as_planned(nodes, parts, hidden, chosen, box)
  }
}

spec fn is_as_planned(nodes: Nodes, chosen: Plan, box: Placement) -> Bool {
  style = box.node.style
  chosen.widths.get(style.width_group) is some(width)
    and width == box.width
    and (width <= (style.width.max else width)
      or rules.is_a_minimum(nodes, style.width_group, width))
}

proof fn member_is_as_planned(
  nodes: Nodes,
  parts: [Part],
  hidden: [Part],
  chosen: Plan,
  box: Placement,
) {
  require is_sound(nodes) and box.is_in(nodes) and box.node.style.is_member()
  require is_listed(nodes, parts, box.id) and rules.keeps_limits(box)
  require every number, width in chosen.widths { suits(parts + hidden, number, width) }
  require every part in hidden { is_part(nodes, part) }
  require every part in parts { is_part(nodes, part) and has_width(nodes, part, chosen) }
  claim is_as_planned(nodes, chosen, box)

  // No member is inside another, so the outline has each one's real widths.
  prove every part in parts + hidden {
    is_part(nodes, part)
      and if part.style.is_member() { nodes.at(part.id).inner_widths == part.inner }
  }
}

// Why an outline has every member, and depends only on the dialog and on the caller's answers.

part of outline

// The trees are sound, have the same boxes, and have had the same answers about widths.
pub spec fn are_twins_across(a: Nodes, b: Nodes) -> Bool {
  is_sound(a) and is_sound(b) and are_same_dialog(a, b) and every id: NodeId {
    if a.has(id)
        and b.has(id)
        and a.at(id).content?.known_widths is some(ours)
        and b.at(id).content?.known_widths is some(theirs) {
      ours == theirs
    }
  }
}

// The box is measured in both trees. It isn't inside itself, which bounds its depth.
spec fn is_known(a: Nodes, b: Nodes, id: NodeId) -> Bool {
  a.has(id)
    and b.has(id)
    and a.at(id).inner_widths is not none
    and b.at(id).inner_widths is not none
    and not is_inside_itself(a, id)
}

pub proof fn shown_agree(a: Nodes, b: Nodes, id: NodeId) {
  require is_sound(a) and is_sound(b) and are_same_dialog(a, b) and a.has(id) and b.has(id)
  require a.at(id).inner_widths is not none and b.at(id).inner_widths is not none
  claim a.at(id).unhidden == b.at(id).unhidden and a.at(id).shown() == b.at(id).shown()

  children = a.at(id).children
  selections_agree(a.at(id).shown(), b.at(id).shown(), children)
  prove children.filter(child => children.has(child)) == children
}

proof fn selections_agree(a: [NodeId], b: [NodeId], ids: [NodeId]) {
  require every id in ids { a.has(id) == b.has(id) }
  claim ids.filter(id => a.has(id)) == ids.filter(id => b.has(id))

  if ids.size > 0 { selections_agree(a, b, ids[..ids.size - 1]) }
}

proof fn children_are_known(a: Nodes, b: Nodes, id: NodeId) {
  require are_twins_across(a, b) and is_known(a, b, id)
  claim a.at(id).unhidden == b.at(id).unhidden and a.at(id).shown() == b.at(id).shown()
  claim every child in a.at(id).shown() {
    is_known(a, b, child) and count_within(a, child) < count_within(a, id)
  } by {
    nesting.child_is_smaller(a, id, child)
  }

  shown_agree(a, b, id)
}

// The widths that the groups have now play no part.
proof fn parts_agree(a: Nodes, b: Nodes, id: NodeId) {
  require are_twins_across(a, b) and is_known(a, b, id)
  decreases count_within(a, id)
  claim a.at(id).holds_hidden == b.at(id).holds_hidden
  claim a.at(id).holds_members == b.at(id).holds_members
  claim inner_of(a.at(id)) == inner_of(b.at(id))

  children_are_known(a, b, id)
  ours = a.at(id).measured_from
  theirs = b.at(id).measured_from
  prove is_up_to_date(a, id) and is_up_to_date(b, id)
  prove is_worked_out(a.at(id)) and is_worked_out(b.at(id))
  prove every i, child in a.at(id).shown() {
    ours[i].follows_groups == theirs[i].follows_groups
      and ours[i].holds_hidden == theirs[i].holds_hidden
      and (ours[i].follows_groups or ours[i] == theirs[i])
  } by {
    parts_agree(a, b, child)
  }

  prove ours.map(emptied_if_part) == theirs.map(emptied_if_part)
}

proof fn followers_agree(a: Nodes, b: Nodes, id: NodeId) {
  require are_twins_across(a, b) and is_known(a, b, id)
  claim followers(a, id) == followers(b, id)
  claim every child in followers(a, id) { is_known(a, b, child) }

  children_are_known(a, b, id)
  prove every child in a.at(id).shown() {
    follows_groups(a, child) == follows_groups(b, child)
  } by {
    parts_agree(a, b, child)
  }

  filters_agree(a, b, a.at(id).shown())
}

proof fn filters_agree(a: Nodes, b: Nodes, ids: [NodeId]) {
  require every id in ids { follows_groups(a, id) == follows_groups(b, id) }
  claim only_parts(a, ids) == only_parts(b, ids)

  if ids.size > 0 { filters_agree(a, b, ids[..ids.size - 1]) }
}

proof fn walks_agree(a: Nodes, b: Nodes, root: NodeId, steps: Int) {
  require are_twins_across(a, b) and is_known(a, b, root)
  claim walk(a, root, steps) == walk(b, root, steps)
  claim every id in walk(a, root, steps) { is_known(a, b, id) }

  if steps <= 0 { return }
  walks_agree(a, b, root, steps - 1)
  if walk(a, root, steps - 1).get(steps - 1) is some(id) { followers_agree(a, b, id) }
}

pub proof fn twins_share_an_outline(a: Nodes, b: Nodes, root: NodeId, parts: [Part]) {
  require are_twins_across(a, b) and is_known(a, b, root) and is_outline(b, root, parts)
  claim is_outline(a, root, parts) and a.at(root).holds_hidden == b.at(root).holds_hidden

  parts_agree(a, b, root)
  walks_agree(a, b, root, parts.size)
  prove every part in parts { is_part(a, part) } by { parts_agree(a, b, part.id) }
}

pub proof fn twins_share_a_part(a: Nodes, b: Nodes, part: Part) {
  require are_twins_across(a, b) and is_known(a, b, part.id) and is_part(b, part)
  claim is_part(a, part)

  parts_agree(a, b, part.id)
}

proof fn walk_stays_done(nodes: Nodes, root: NodeId, done: Int, steps: Int) {
  require walk(nodes, root, done).size == done <= steps
  claim walk(nodes, root, steps) == walk(nodes, root, done)

  if steps > done { walk_stays_done(nodes, root, done, steps - 1) }
}

pub proof fn outline_is_unique(nodes: Nodes, root: NodeId, a: [Part], b: [Part]) {
  require is_outline(nodes, root, a) and is_outline(nodes, root, b)
  claim identical(a, b)

  if nodes.at(root).holds_members {
    walk_stays_done(nodes, root, min(a.size, b.size), max(a.size, b.size))
  }
}

proof fn walk_has_followers(nodes: Nodes, root: NodeId, steps: Int, i: Int, child: NodeId) {
  spec found = walk(nodes, root, steps)

  require 0 <= i < min(steps, found.size) and followers(nodes, found[i]).has(child)

  claim found.has(child)

  if i < steps - 1 { walk_has_followers(nodes, root, steps - 1, i, child) }
}

pub proof fn walk_is_shown(nodes: Nodes, root: NodeId, steps: Int) {
  require is_sound(nodes) and nodes.has(root) and nodes.at(root).inner_widths is not none
  claim every id in walk(nodes, root, steps) {
    nodes.has(id)
      and nodes.at(id).inner_widths is not none
      and (id == root or not nodes.at(id).style.hidden)
  }

  if steps > 0 { walk_is_shown(nodes, root, steps - 1) }
}

pub proof fn outline_starts_at_root(nodes: Nodes, root: NodeId, parts: [Part]) {
  require is_outline(nodes, root, parts) and not nodes.at(root).style.is_member()
  claim is_listed(nodes, parts, root) and nodes.at(root).holds_members == (parts.size > 0)
  claim every part in parts { is_part(nodes, part) }
}

// A root that has parts has a member inside it, so measuring it again finds one too.
pub proof fn root_still_holds_members(before: Nodes, after: Nodes, root: NodeId, parts: [Part]) {
  require is_sound(before) and is_sound(after) and are_same_dialog(before, after)
  require is_outline(before, root, parts)
  claim if parts.size > 0 and after.at(root).inner_widths is not none {
    follows_groups(after, root)
  }

  if has_lost_members(before, after, root) { walk_never_ends(before, after, root, parts.size) }
}

spec fn has_lost_members(before: Nodes, after: Nodes, id: NodeId) -> Bool {
  follows_groups(before, id)
    and before.at(id).inner_widths is not none
    and after.has(id)
    and after.at(id).inner_widths is not none
    and not follows_groups(after, id)
}

proof fn walk_never_ends(before: Nodes, after: Nodes, root: NodeId, steps: Int) {
  require is_sound(before) and is_sound(after) and are_same_dialog(before, after)
  require has_lost_members(before, after, root)
  claim walk(before, root, steps).size > steps
  claim every id in walk(before, root, steps) { has_lost_members(before, after, id) }

  if steps <= 0 { return }
  walk_never_ends(before, after, root, steps - 1)
  followers_lost_members(before, after, walk(before, root, steps - 1)[steps - 1])
}

proof fn followers_lost_members(before: Nodes, after: Nodes, id: NodeId) {
  require is_sound(before) and is_sound(after) and are_same_dialog(before, after)
  require has_lost_members(before, after, id)
  claim followers(before, id).size > 0
  claim every child in followers(before, id) { has_lost_members(before, after, child) }

  shown_agree(before, after, id)
  prove sound.any_follow_groups(before.at(id).measured_from)
}

pub proof fn child_is_listed(nodes: Nodes, root: NodeId, parts: [Part], id: NodeId, child: NodeId) {
  require is_sound(nodes) and is_outline(nodes, root, parts) and is_listed(nodes, parts, id)
  require nodes.has(id)
    and nodes.at(id).inner_widths is not none
    and nodes.at(id).shown().has(child)
  claim is_listed(nodes, parts, child)

  if not follows_groups(nodes, child) { return }
  if parts.find_where(part => part.id == id) is some(i) {
    walk_has_followers(nodes, root, parts.size, i, child)
  }
}

pub proof fn placements_are_listed(
  nodes: Nodes,
  root: NodeId,
  parts: [Part],
  box: Placement,
  index: Int,
) {
  require is_sound(nodes) and is_outline(nodes, root, parts)
  require box.is_in(nodes) and is_listed(nodes, parts, box.id)
  decreases (box_count(box.node), box.node.shown().size - index)
  claim every each in box.inside_from(index) { is_listed(nodes, parts, each.id) }

  child = box.child(index) else return
  child_is_listed(nodes, root, parts, box.id, child.id)
  placements_are_listed(nodes, root, parts, child, 0)
  placements_are_listed(nodes, root, parts, box, index + 1)
}

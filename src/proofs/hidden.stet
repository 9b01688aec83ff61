// Why the hidden members that count depend only on the dialog and on the caller's answers.

part of hidden

spec fn are_rooted_twins(a: Nodes, b: Nodes, root: NodeId) -> Bool {
  outline.are_twins_across(a, b)
    and is_root(a, root)
    and is_root(b, root)
    and a.at(root).holds_hidden == b.at(root).holds_hidden
}

proof fn twins_share_ids(a: Nodes, b: Nodes, root: NodeId, parts: [Part], ids: [NodeId]) {
  require are_rooted_twins(a, b, root) and are_member_ids(b, root, parts, ids)
  claim are_member_ids(a, root, parts, ids)

  prove every id: NodeId { is_within(a, id, root) == is_within(b, id, root) } by {
    nesting.stays_under_root(b, a, id, root)
  }
}

pub proof fn twins_share_members(a: Nodes, b: Nodes, root: NodeId, parts: [Part], members: [Part]) {
  require are_rooted_twins(a, b, root) and are_hidden_members(b, root, parts, members)
  require every member in members {
    a.has(member.id) and a.at(member.id).inner_widths is not none
  }

  claim are_hidden_members(a, root, parts, members)

  twins_share_ids(a, b, root, parts, ids_of(members))
  prove every member in members { is_part(a, member) } by {
    nesting.stays_under_root(b, a, member.id, root)
    outline.twins_share_a_part(a, b, member)
  }
}

pub proof fn members_agree(
  a: Nodes,
  b: Nodes,
  root: NodeId,
  parts: [Part],
  ours: [Part],
  theirs: [Part],
) {
  require are_rooted_twins(a, b, root)
  require are_hidden_members(a, root, parts, ours) and are_hidden_members(b, root, parts, theirs)
  claim identical(ours, theirs)

  twins_share_ids(a, b, root, parts, ids_of(theirs))
  same_members_sorted(ids_of(ours), ids_of(theirs), comes_before)
  twins_share_members(a, b, root, parts, theirs)
}

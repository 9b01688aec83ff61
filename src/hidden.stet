// Finds and measures the hidden members that count toward a group's width.
//
// Their content is the only hidden content that's ever asked about. If it counted by older answers,
// or not at all until it was first shown, an updated layout wouldn't equal one from scratch.

part proofs/hidden

import ./answers { has_true_widths, have_same_heights, keeps_known_widths }
import ./compare { are_same_dialog, stay_measured }
import ./content { LayoutProblem }
import ./line { Extent }
import ./nesting { is_root, is_within }
import ./node { NodeId, Nodes, everything_in }
import ./outline { Part, is_outline, is_part }
import ./sound { is_sound }
import ./widths

// Returns the hidden members of the groups that have a member among `parts`. A group with no member
// shown has no part in the layout, so it's left unmeasured.
pub fn measure_members(
  edit nodes: Nodes,
  root: NodeId,
  parts: [Part],
  measure_content: fn(u64) -> Extent,
) -> List<Part> fails LayoutProblem {
  proved require is_sound(nodes) and is_root(nodes, root) and is_outline(nodes, root, parts)
  proved require nodes.at(root).inner_widths is not none
  claim is_sound(nodes) and are_same_dialog(old nodes, nodes)
  claim have_same_heights(old nodes, nodes) and keeps_known_widths(old nodes, nodes)
  claim stay_measured(old nodes, nodes)
  claim if has_true_widths(old nodes, measure_content) { has_true_widths(nodes, measure_content) }
  claim if succeeds {
    is_outline(nodes, root, parts) and are_hidden_members(nodes, root, parts, result)
  }

  ids = find_members(nodes, root, parts)
  for id in ids {
    invariant is_sound(nodes) and are_same_dialog(old nodes, nodes)

    // Measuring one member forgets no answer. The prover can find this, but only slowly.
    invariant have_same_heights(old nodes, nodes) and keeps_known_widths(old nodes, nodes)

    proof nesting.stays_under_root(old nodes, nodes, id, root)
    widths.measure(edit nodes, id, measure_content)
  }

  proof {
    outline.twins_share_an_outline(nodes, old nodes, root, parts)
    twins_share_ids(nodes, old nodes, root, parts, ids)
  }

  members = ids.map(id => Part(nodes, id))
  prove ids_of(members) == ids
  members
}

// They're in order of their ids, which is how two trees are proved to get the same list.
fn find_members(nodes: Nodes, root: NodeId, parts: [Part]) -> List<NodeId> {
  proved require nesting.are_linked(nodes) and is_root(nodes, root)
  claim are_member_ids(nodes, root, parts, result)

  if parts.is_empty() or not nodes.at(root).holds_hidden { return [] }

  var shown = Set<NodeId>(), groups = Set<Int>()
  for at, part in parts {
    invariant every id: NodeId { shown.has(id) == shows_member(parts[..at], id) }
    invariant every number: Int { groups.has(number) == shows_group(parts[..at], number) }

    if part.style.is_member() {
      shown.add(part.id)
      groups.add(part.style.width_group)
    }
  }

  everything_in(nodes, root)
    .filter(id => groups.has(nodes.at(id).style.width_group) and not shown.has(id))
    .sorted_by(id => id.number())
}

// These are the hidden members that count, as they're measured now.
pub spec fn are_hidden_members(nodes: Nodes, root: NodeId, parts: [Part], members: [Part]) -> Bool {
  are_member_ids(nodes, root, parts, ids_of(members))
    and every member in members { is_part(nodes, member) and member.style.is_member() }
}

spec fn ids_of(members: [Part]) -> [NodeId] { members.map(member => member.id) }

spec fn are_member_ids(nodes: Nodes, root: NodeId, parts: [Part], ids: [NodeId]) -> Bool {
  opaque

  ids.strictly_sorted(comes_before)
    and every id: NodeId { ids.has(id) == counts(nodes, root, parts, id) }
}

spec fn comes_before(a: NodeId, b: NodeId) -> Bool { a.number() < b.number() }

// The box isn't shown, but some member of its group is.
spec fn counts(nodes: Nodes, root: NodeId, parts: [Part], id: NodeId) -> Bool {
  nodes.has(root)
    and nodes.at(root).holds_hidden
    and nodes.has(id)
    and is_within(nodes, id, root)
    and shows_group(parts, nodes.at(id).style.width_group)
    and not shows_member(parts, id)
}

spec fn shows_group(parts: [Part], number: Int) -> Bool {
  number != 0 and any part in parts { part.style.width_group == number }
}

spec fn shows_member(parts: [Part], id: NodeId) -> Bool {
  any part in parts { part.id == id and part.style.is_member() }
}

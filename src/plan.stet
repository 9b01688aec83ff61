// Chooses each group's width. Nothing here reads the tree or asks the caller anything, so the
// answer depends only on the arguments.

import ./line { Extent }
import ./node { NodeId, own_limits }
import ./share { Item }
import ./style { Style }

// A member, or a box around one.
pub data Part { id: NodeId, style: Style, inner: Extent }

pub data Plan {
  // Each group's width, by its number.
  widths: Map<Int, Int>,
}

pub fn Plan.new(parts: [Part]) -> Plan {
  Plan { widths: Map.of(groups_in(parts), group => (group.number, group.full)) }
}

// `members` has their positions among the parts.
data Group { number: Int, members: List<Size>, full: Int }

// Returns the groups from the lowest number up.
fn groups_in(parts: [Part]) -> List<Group> {
  var members = Map<Int, List<Size>>()
  for at, part in parts {
    if part.style.is_member() { members.get_or_insert(part.style.width_group, []).push(at) }
  }

  members.keys().sorted().map(number => Group(parts, number, members[number]))
}

fn Group.new(parts: [Part], number: Int, members: [Size]) -> Group {
  items = members.map(at => parts[at].by_itself())
  Group { number, members, full: full_width(items) }
}

fn Part.by_itself(self) -> Item {
  Item { limits: own_limits(@style, @inner), shrink: @style.shrink }
}

fn full_width(members: [Item]) -> Int {
  largest = line.extent_across(members)
  var width = largest.natural
  for member in members { width = min(width, member.limits.max else width) }
  max(width, largest.min)
}

// Chooses each group's width. Nothing here reads the tree or asks the caller anything, so the
// answer depends only on the arguments.

import ./line
import ./node { own_limits }
import ./outline { Part }
import ./share { Item }
import ./trial { Trial }

pub data Plan {
  // Each group's width, by its number.
  widths: Map<Int, Int>,
  // The root's minimum width, with every group at its least.
  min_width: Int,
}

pub fn Plan.new(parts: [Part], window: Int?) -> Plan {
  groups = groups_in(parts)
  var sums = Trial(parts, Map.of(groups, group => (group.number, group.least)), window)
  min_width = sums.root_min()

  var widths = Map<Int, Int>()
  for group in groups { widths[group.number] = widen(edit sums, parts, group) }
  Plan { widths, min_width }
}

// Takes a group from its least width to the most that fits, and returns that. No box's minimum
// falls as a group widens, so it's found by bisection, after a first try at the full width.
fn widen(edit sums: Trial, parts: [Part], group: Group) -> Int {
  affected = sums.with_boxes_around(group.members)
  var low = group.least, high = group.full, width = high
  while low < high {
    if sums.try_width(parts, affected, width) { low = width } else { high = width - 1 }
    width = high - (high - low) / 2
  }

  low
}

// `members` has their positions among the parts.
data Group { number: Int, members: List<Size>, least: Int, full: Int }

// Returns the groups from the lowest number up.
fn groups_in(parts: [Part]) -> List<Group> {
  var members = Map<Int, List<Size>>()
  for at, part in parts {
    if part.style.is_member() { members.get_or_insert(part.style.width_group, []).push(at) }
  }

  members.keys().sorted().map(number => Group(parts, number, members[number]))
}

fn Group.new(parts: [Part], number: Int, members: [Size]) -> Group {
  items = members.map(at => by_itself(parts[at]))
  full = full_width(items)
  shortest = items.map(item => item.shortest()).max() else panic("a group has a member")
  Group { number, members, least: min(shortest, full), full }
}

fn by_itself(part: Part) -> Item {
  Item { limits: own_limits(part.style, part.inner), shrink: part.style.shrink }
}

fn full_width(members: [Item]) -> Int {
  largest = line.extent_across(members)
  var width = largest.natural
  for member in members { width = min(width, member.limits.max else width) }
  max(width, largest.min)
}

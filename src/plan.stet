// Chooses each group's width. Nothing here reads the tree or asks the caller anything, so the
// answer depends only on the arguments.

import ./line
import ./node { own_limits }
import ./outline { Part }
import ./share { Item }
import ./sizes { own_minimum }
import ./trial { Trial }

pub data Plan {
  // Each group's width, by its number.
  widths: Map<Int, Int>,
  // The root's minimum width, with every group at its least.
  min_width: Int,
}

// `hidden` has the hidden members, which count toward their groups' widths but take no room.
pub fn Plan.new(parts: [Part], hidden: [Part], window: Int?) -> Plan {
  claim every number, width in result.widths { suits(parts + hidden, number, width) }

  groups = groups_in(parts, hidden)
  var sums = Trial(parts, Map.of(groups, group => (group.number, group.least)), window)
  min_width = sums.root_min()

  var widths = Map<Int, Int>()
  for group in groups {
    width = widen(edit sums, parts, group)
    proof suits_between(parts + hidden, group, width)
    widths[group.number] = width
  }

  Plan { widths, min_width }
}

// Takes a group from its least width to the most that fits, and returns that. No box's minimum
// falls as a group widens, so it's found by bisection, after a first try at the full width.
fn widen(edit sums: Trial, parts: [Part], group: Group) -> Int {
  claim group.least <= result <= max(group.least, group.full)

  affected = sums.with_boxes_around(group.members)
  var low = group.least, high = group.full, width = high
  while low < high {
    invariant if low < high { low < width <= high }

    if sums.try_width(parts, affected, width) { low = width } else { high = width - 1 }
    width = high - (high - low) / 2
  }

  low
}

// `members` has the positions of its shown members among the parts.
data Group { number: Int, members: List<Size>, least: Int, full: Int }

// Returns the groups from the lowest number up.
fn groups_in(parts: [Part], hidden: [Part]) -> List<Group> {
  claim every group in result { is_suited(parts + hidden, group) }

  shown = members_by_group(parts)
  others = members_by_group(hidden)
  shown.keys().sorted().map(number => {
    Group(number, parts, shown[number], hidden, others.get(number) else [])
  })
}

// Returns the positions of each group's members, by its number.
fn members_by_group(parts: [Part]) -> Map<Int, List<Size>> {
  claim not result.has(0)
  claim every number: Int {
    if number != 0 { are_positions_of(parts, number, result.get(number) else []) }
  }

  var members = Map<Int, List<Size>>()
  for at, part in parts {
    invariant every i in 0..at {
      if parts[i].style.is_member() {
        members.get(parts[i].style.width_group) is some(positions) and positions.has(i)
      }
    }

    invariant not members.has(0)

    if part.style.is_member() { members.get_or_insert(part.style.width_group, []).push(at) }
  }

  members
}

fn Group.new(number: Int, parts: [Part], members: [Size], hidden: [Part], others: [Size]) -> Group {
  proved require are_positions_of(parts, number, members)
    and are_positions_of(hidden, number, others)
  claim is_suited(parts + hidden, result)

  items = members.map(at => by_itself(parts[at])) + others.map(at => by_itself(hidden[at]))
  full = full_width(items)
  shortest = items.map(item => item.shortest()).max() else panic("a group has a member")
  Group { number, members, least: min(shortest, full), full }
}

// These are the positions of all of a group's members among the parts.
spec fn are_positions_of(parts: [Part], number: Int, positions: [Size]) -> Bool {
  (every i in positions { i < parts.size and parts[i].style.width_group == number })
    and every i, part in parts {
      if part.style.width_group == number { positions.has(i) }
    }
}

fn by_itself(part: Part) -> Item {
  Item { limits: own_limits(part.style, part.inner), shrink: part.style.shrink }
}

fn full_width(members: [Item]) -> Int {
  claim every member in members { member.limits.min <= result }
  claim (every member in members { member.limits.allows(result) })
    or any member in members { member.limits.min == result }

  largest = line.extent_across(members)
  var width = largest.natural
  for member in members { width = min(width, member.limits.max else width) }
  max(width, largest.min)
}

// The width is below no member's minimum, and is only past one's maximum if it's one's minimum.
pub spec fn suits(parts: [Part], number: Int, width: Int) -> Bool {
  opaque

  is_a_minimum = any part in parts {
    part.style.width_group == number and own_minimum(part.style, part.inner) == width
  }

  every part in parts {
    if part.style.width_group == number {
      own_minimum(part.style, part.inner) <= width
        and (width <= (part.style.width.max else width) or is_a_minimum)
    }
  }
}

spec fn is_suited(parts: [Part], group: Group) -> Bool {
  group.least <= group.full
    and suits(parts, group.number, group.least)
    and suits(parts, group.number, group.full)
}

proof fn suits_between(parts: [Part], group: Group, width: Int) {
  require is_suited(parts, group) and group.least <= width <= group.full
  claim suits(parts, group.number, width)
}

// Why freezing and rounding give each part its exact share.

part of share

// Returns a part's offer, held within its limits.
spec fn Rate.held(self, part: Part) -> Int {
  max(part.low * @weight, min(part.base * @weight + @spare * part.weight, part.high * @weight))
}

spec fn Rate.solves(self, parts: [Part], total: Int) -> Bool {
  parts.sum(part => @held(part)) == total * @weight
}

spec fn Rate.agrees(self, before: [Part], after: [Part]) -> Bool {
  before.size == after.size and every i, part in before { @held(after[i]) == @held(part) }
}

spec fn has_same_shares(before: [Part], after: [Part], total: Int) -> Bool {
  every exact: Rate {
    if exact.solves(before, total) { exact.solves(after, total) and exact.agrees(before, after) }
  }
}

spec fn is_fair_to_parts(parts: [Part], lengths: [Int]) -> Bool {
  lengths.size == parts.size and every exact: Rate {
    if exact.solves(parts, lengths.sum()) {
      every i, part in parts { exact.is_near(lengths[i], exact.held(part)) }
    }
  }
}

spec fn Rate.is_at_most(self, other: Rate) -> Bool {
  @spare * other.weight <= other.spare * @weight
}

proof fn held_rises(part: Part, low: Rate, high: Rate) {
  spec low_offer = part.base * low.weight + low.spare * part.weight
  spec both = low.weight * high.weight

  require low.is_at_most(high)

  claim low.held(part) * high.weight <= high.held(part) * low.weight
  claim if high.is_short(part) { low.is_short(part) }
  claim if low.is_long(part) { high.is_long(part) }

  prove low.spare * high.weight * part.weight <= high.spare * low.weight * part.weight
  prove low.held(part) * high.weight
    == max(part.low * both, min(low_offer * high.weight, part.high * both))
}

// A higher rate gives no part less. So if it gives no more in all, it gives each part the same.
proof fn total_rises(parts: [Part], low: Rate, high: Rate) {
  spec at_low = parts.sum(part => low.held(part)) * high.weight
  spec at_high = parts.sum(part => high.held(part)) * low.weight

  require low.is_at_most(high)

  claim at_low <= at_high
  claim if at_low == at_high {
    every part in parts { low.held(part) * high.weight == high.held(part) * low.weight }
  }

  if parts.last() is some(last) {
    held_rises(last, low, high)
    total_rises(parts[..parts.size - 1], low, high)
  }
}

proof fn freezing_is_fair(before: [Part], after: [Part], total: Int, rate: Rate) {
  spec is_too_high = before.sum(part => rate.held(part)) > total * rate.weight

  require after.size == before.size
  require every i, part in before {
    after[i] == if is_too_high { rate.raised(part) } else { rate.capped(part) }
  }

  claim has_same_shares(before, after, total)

  prove every exact: Rate {
    if exact.solves(before, total) { exact.agrees(before, after) and exact.solves(after, total) }
  } by {
    if exact.is_at_most(rate) {
      total_rises(before, exact, rate)
      prove every i, part in before { exact.held(after[i]) == exact.held(part) } by {
        held_rises(part, exact, rate)
        prove if not is_too_high {
          exact.held(part) * rate.weight == rate.held(part) * exact.weight
        }
      }
    } else {
      total_rises(before, rate, exact)
      prove not is_too_high
    }
  }
}

proof fn offers_add_up(parts: [Part], rate: Rate) {
  require every part in parts { not rate.is_short(part) and not rate.is_long(part) }
  claim parts.sum(part => rate.held(part))
    == parts.sum(part => part.base) * rate.weight + total_weight(parts) * rate.spare

  if parts.size > 0 { offers_add_up(parts[..parts.size - 1], rate) }
}

// Any two rates that reach the same total give each part the same share.
proof fn rounding_is_fair(parts: [Part], lengths: [Int], rate: Rate) {
  require rate.divides(parts, lengths.sum()) and lengths.size == parts.size
  require every part in parts { not rate.is_short(part) and not rate.is_long(part) }
  require every i, part in parts { rate.is_near(lengths[i], rate.held(part)) }
  claim is_fair_to_parts(parts, lengths)

  offers_add_up(parts, rate)
  prove every exact: Rate {
    if exact.solves(parts, lengths.sum()) {
      every i, part in parts { exact.is_near(lengths[i], exact.held(part)) }
    }
  } by {
    if exact.is_at_most(rate) {
      total_rises(parts, exact, rate)
    } else {
      total_rises(parts, rate, exact)
    }

    prove every i, part in parts { exact.is_near(lengths[i], exact.held(part)) } by {
      stays_near(lengths[i], rate, rate.held(part), exact, exact.held(part))
    }
  }
}

proof fn stays_near(length: Int, rate: Rate, ticks: Int, other: Rate, other_ticks: Int) {
  require rate.is_near(length, ticks) and other_ticks * rate.weight == ticks * other.weight
  claim other.is_near(length, other_ticks)
}

proof fn fair_to_items(items: [Item], space: Int, parts: [Part], lengths: [Int]) {
  spec natural = items.sum(item => item.limits.natural())
  spec is_growing = natural < space
  spec total = lengths.sum()

  require parts.size == items.size and every i, item in items {
    parts[i] == if is_growing { growing(item, space) } else { shrinking(item) }
  }

  require if is_growing { natural <= total <= space } else { total <= natural }
  require is_fair_to_parts(parts, lengths)

  claim is_fair(items, lengths)

  prove every rate: Rate {
    if items.sum(item => item.exact_share(rate)) == total * rate.weight {
      every i, item in items { rate.is_near(lengths[i], item.exact_share(rate)) }
    }
  } by {
    // A rate that points the wrong way leaves every item at its natural length, as 0 does.
    same = if is_growing == (rate.spare > 0) {
      rate
    } else {
      Rate { spare: 0, weight: rate.weight }
    }

    shares_move_together(items, rate)
    prove every i, item in items { same.held(parts[i]) == item.exact_share(rate) } by {
      part_stands_for_item(item, space, is_growing, rate, same)
    }

    prove same.solves(parts, total)
  }
}

proof fn part_stands_for_item(item: Item, space: Int, is_growing: Bool, rate: Rate, same: Rate) {
  spec natural = item.limits.natural() * rate.weight

  require same.weight == rate.weight
  require if is_growing == (rate.spare > 0) {
    same.spare == rate.spare
  } else {
    same.spare == 0 and item.exact_share(rate) == natural
  }

  require not is_growing or item.exact_share(rate) <= space * rate.weight

  claim same.held(if is_growing { growing(item, space) } else { shrinking(item) })
    == item.exact_share(rate)
}

proof fn share_moves_with_rate(item: Item, rate: Rate) {
  spec change = item.exact_share(rate) - item.limits.natural() * rate.weight
  claim item.exact_share(rate) >= 0 and if rate.spare > 0 { change >= 0 } else { change <= 0 }
}

// No item grows while another shrinks.
proof fn shares_move_together(items: [Item], rate: Rate) {
  spec total = items.sum(item => item.exact_share(rate))
  spec change = total - items.sum(item => item.limits.natural()) * rate.weight

  claim total >= 0 and every item in items { item.exact_share(rate) <= total }
  claim if rate.spare > 0 { change >= 0 } else { change <= 0 }
  claim if change == 0 {
    every item in items {
      item.exact_share(rate) == item.limits.natural() * rate.weight
    }
  }

  if items.last() is some(last) {
    share_moves_with_rate(last, rate)
    shares_move_together(items[..items.size - 1], rate)
  }
}

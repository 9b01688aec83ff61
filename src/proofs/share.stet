// Why freezing and rounding give each piece its exact share.

part of share

// Returns a piece's offer, held within its limits.
spec fn Rate.held(self, piece: Piece) -> Int {
  max(piece.low * @weight, min(piece.base * @weight + @spare * piece.weight, piece.high * @weight))
}

spec fn Rate.solves(self, pieces: [Piece], total: Int) -> Bool {
  pieces.sum(piece => @held(piece)) == total * @weight
}

spec fn Rate.agrees(self, before: [Piece], after: [Piece]) -> Bool {
  before.size == after.size and every i, piece in before { @held(after[i]) == @held(piece) }
}

spec fn has_same_shares(before: [Piece], after: [Piece], total: Int) -> Bool {
  every exact: Rate {
    if exact.solves(before, total) { exact.solves(after, total) and exact.agrees(before, after) }
  }
}

spec fn is_fair_to_pieces(pieces: [Piece], lengths: [Int]) -> Bool {
  lengths.size == pieces.size and every exact: Rate {
    if exact.solves(pieces, lengths.sum()) {
      every i, piece in pieces { exact.is_near(lengths[i], exact.held(piece)) }
    }
  }
}

spec fn Rate.is_at_most(self, other: Rate) -> Bool {
  @spare * other.weight <= other.spare * @weight
}

proof fn held_rises(piece: Piece, low: Rate, high: Rate) {
  spec low_offer = piece.base * low.weight + low.spare * piece.weight
  spec both = low.weight * high.weight

  require low.is_at_most(high)

  claim low.held(piece) * high.weight <= high.held(piece) * low.weight
  claim if high.is_short(piece) { low.is_short(piece) }
  claim if low.is_long(piece) { high.is_long(piece) }

  prove low.spare * high.weight * piece.weight <= high.spare * low.weight * piece.weight
  prove low.held(piece) * high.weight
    == max(piece.low * both, min(low_offer * high.weight, piece.high * both))
}

// A higher rate gives no piece less. So if it gives no more in all, it gives each piece the same.
proof fn total_rises(pieces: [Piece], low: Rate, high: Rate) {
  spec at_low = pieces.sum(piece => low.held(piece)) * high.weight
  spec at_high = pieces.sum(piece => high.held(piece)) * low.weight

  require low.is_at_most(high)

  claim at_low <= at_high
  claim if at_low == at_high {
    every piece in pieces {
      low.held(piece) * high.weight == high.held(piece) * low.weight
    }
  }

  if pieces.last() is some(last) {
    held_rises(last, low, high)
    total_rises(pieces[..pieces.size - 1], low, high)
  }
}

proof fn freezing_is_fair(before: [Piece], after: [Piece], total: Int, rate: Rate) {
  spec is_too_high = before.sum(piece => rate.held(piece)) > total * rate.weight

  require after.size == before.size
  require every i, piece in before {
    after[i] == if is_too_high { rate.raised(piece) } else { rate.capped(piece) }
  }

  claim has_same_shares(before, after, total)

  prove every exact: Rate {
    if exact.solves(before, total) { exact.agrees(before, after) and exact.solves(after, total) }
  } by {
    if exact.is_at_most(rate) {
      total_rises(before, exact, rate)
      prove every i, piece in before { exact.held(after[i]) == exact.held(piece) } by {
        held_rises(piece, exact, rate)
        prove if not is_too_high {
          exact.held(piece) * rate.weight == rate.held(piece) * exact.weight
        }
      }
    } else {
      total_rises(before, rate, exact)
      prove not is_too_high
    }
  }
}

proof fn offers_add_up(pieces: [Piece], rate: Rate) {
  require every piece in pieces { not rate.is_short(piece) and not rate.is_long(piece) }
  claim pieces.sum(piece => rate.held(piece))
    == pieces.sum(piece => piece.base) * rate.weight + total_weight(pieces) * rate.spare

  if pieces.size > 0 { offers_add_up(pieces[..pieces.size - 1], rate) }
}

// Any two rates that reach the same total give each piece the same share.
proof fn rounding_is_fair(pieces: [Piece], lengths: [Int], rate: Rate) {
  require rate.divides(pieces, lengths.sum()) and lengths.size == pieces.size
  require every piece in pieces { not rate.is_short(piece) and not rate.is_long(piece) }
  require every i, piece in pieces { rate.is_near(lengths[i], rate.held(piece)) }
  claim is_fair_to_pieces(pieces, lengths)

  offers_add_up(pieces, rate)
  prove every exact: Rate {
    if exact.solves(pieces, lengths.sum()) {
      every i, piece in pieces { exact.is_near(lengths[i], exact.held(piece)) }
    }
  } by {
    if exact.is_at_most(rate) {
      total_rises(pieces, exact, rate)
    } else {
      total_rises(pieces, rate, exact)
    }

    prove every i, piece in pieces { exact.is_near(lengths[i], exact.held(piece)) } by {
      stays_near(lengths[i], rate, rate.held(piece), exact, exact.held(piece))
    }
  }
}

proof fn stays_near(length: Int, rate: Rate, ticks: Int, other: Rate, other_ticks: Int) {
  require rate.is_near(length, ticks) and other_ticks * rate.weight == ticks * other.weight
  claim other.is_near(length, other_ticks)
}

proof fn fair_to_items(items: [Item], space: Int, pieces: [Piece], lengths: [Int]) {
  spec natural = items.sum(item => item.limits.natural())
  spec is_growing = natural < space
  spec total = lengths.sum()

  require pieces.size == items.size and every i, item in items {
    pieces[i] == if is_growing { growing(item, space) } else { shrinking(item) }
  }

  require if is_growing { natural <= total <= space } else { total <= natural }
  require is_fair_to_pieces(pieces, lengths)

  claim is_fair(items, lengths)

  prove every rate: Rate {
    if items.sum(item => item.exact_share(rate)) == total * rate.weight {
      every i, item in items { rate.is_near(lengths[i], item.exact_share(rate)) }
    }
  } by {
    // A rate that points the wrong way leaves every item at its natural length, as 0 does.
    same = if is_growing == (rate.spare > 0) {
      rate
    } else {
      Rate { spare: 0, weight: rate.weight }
    }

    shares_move_together(items, rate)
    prove every i, item in items { same.held(pieces[i]) == item.exact_share(rate) } by {
      piece_stands_for_item(item, space, is_growing, rate, same)
    }

    prove same.solves(pieces, total)
  }
}

proof fn piece_stands_for_item(item: Item, space: Int, is_growing: Bool, rate: Rate, same: Rate) {
  spec natural = item.limits.natural() * rate.weight

  require same.weight == rate.weight
  require if is_growing == (rate.spare > 0) {
    same.spare == rate.spare
  } else {
    same.spare == 0 and item.exact_share(rate) == natural
  }

  require not is_growing or item.exact_share(rate) <= space * rate.weight

  claim same.held(if is_growing { growing(item, space) } else { shrinking(item) })
    == item.exact_share(rate)
}

proof fn share_moves_with_rate(item: Item, rate: Rate) {
  spec change = item.exact_share(rate) - item.limits.natural() * rate.weight
  claim item.exact_share(rate) >= 0 and if rate.spare > 0 { change >= 0 } else { change <= 0 }
}

// No item grows while another shrinks.
proof fn shares_move_together(items: [Item], rate: Rate) {
  spec total = items.sum(item => item.exact_share(rate))
  spec change = total - items.sum(item => item.limits.natural()) * rate.weight

  claim total >= 0 and every item in items { item.exact_share(rate) <= total }
  claim if rate.spare > 0 { change >= 0 } else { change <= 0 }
  claim if change == 0 {
    every item in items {
      item.exact_share(rate) == item.limits.natural() * rate.weight
    }
  }

  if items.last() is some(last) {
    share_moves_with_rate(last, rate)
    shares_move_together(items[..items.size - 1], rate)
  }
}

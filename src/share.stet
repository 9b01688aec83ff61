// Shares a length among boxes by weight, and freezes each box that reaches a limit.

part proofs/share

// How long a box may be, and would like to be, in one direction. `preferred` may be outside the
// limits, so that boxes which all prefer 0 come out in proportion to their weights.
pub data Limits { min: Int = 0, preferred: Int = 0, max: Int? = none }
  where min >= 0 and min <= (max else min)

pub fn Limits.exactly(length: Int) -> Limits {
  Limits { min: length, preferred: length, max: length }
}

// Returns the allowed length that's nearest to `length`.
pub fn Limits.nearest(self, length: Int) -> Int {
  claim @allows(result)
  claim if @allows(length) { result == length }

  max(@min, min(length, @max else length))
}

pub spec fn Limits.allows(self, length: Int) -> Bool { @min <= length <= (@max else length) }

// Returns the length that a box has when it neither grows nor shrinks.
pub fn Limits.natural(self) -> Int {
  claim @allows(result)
  claim result == @preferred
    or @preferred < result == @min
    or (@preferred > result and @max == result)

  @nearest(@preferred)
}

pub data Item { limits: Limits, grow: Size = 0, shrink: Size = 0 }

pub fn Item.is_rigid(self) -> Bool { @grow == 0 and @shrink == 0 }

// Returns the least that sharing can leave this item.
pub fn Item.shortest(self) -> Int {
  if @shrink > 0 { @limits.min } else { @limits.natural() }
}

// Returns the most that sharing `space` can give this item.
pub fn Item.longest(self, space: Int) -> Int {
  if @grow > 0 { @limits.max else max(space, @limits.natural()) } else { @limits.natural() }
}

// Returns this item's exact share at some rate, in that rate's ticks: its preferred length plus or
// minus its weight times the rate, held within its limits.
spec fn Item.exact_share(self, rate: Rate) -> Int {
  weight = if rate.spare > 0 { @grow } else { @shrink }
  offer = max(@limits.preferred * rate.weight + weight * rate.spare, @limits.min * rate.weight)
  if @limits.max is some(most) { min(offer, most * rate.weight) } else { offer }
}

// At whatever rate the exact shares add up to the same total as these lengths, each length is less
// than a pixel from its exact share.
pub spec fn is_fair(items: [Item], lengths: [Int]) -> Bool {
  lengths.size == items.size and every rate: Rate {
    if items.sum(item => item.exact_share(rate)) == lengths.sum() * rate.weight {
      every i, item in items { rate.is_near(lengths[i], item.exact_share(rate)) }
    }
  }
}

// That rules out a lopsided answer, so it isn't true merely for want of such a rate.
pub proof fn weights_matter(lengths: [Int]) {
  spec light = Item { limits: Limits {}, grow: 1 }
  spec heavy = Item { limits: Limits {}, grow: 3 }

  require is_fair([light, heavy], lengths) and lengths.sum() == 100

  claim lengths == [25, 75]

  spec rate = Rate { spare: 25, weight: 1 }
  prove [light, heavy].sum(item => item.exact_share(rate)) == 100
}

// Returns each item's length. They add up to `space`, or come as near to it as the items allow.
pub fn share(items: [Item], space: Int) -> List<Int> {
  claim terminates
  claim result.size == items.size
  claim every i, item in items { item.limits.allows(result[i]) }
  claim every i, item in items { item.shortest() <= result[i] <= item.longest(space) }
  claim result.sum()
    == max(items.sum(item => item.shortest()), min(space, items.sum(item => item.longest(space))))
  claim is_fair(items, result)

  // No item grows while another shrinks.
  spec natural = items.sum(item => item.limits.natural())
  claim every i, item in items {
    (space < natural or result[i] >= item.limits.natural())
      and (space > natural or result[i] <= item.limits.natural())
  }

  is_growing = items.sum(item => item.limits.natural()) < space
  pieces = items.map(item => if is_growing { growing(item, space) } else { shrinking(item) })

  // Each unlimited piece may take the whole space, so this sum can be too large for an Int.
  most = pieces.sum(piece => i128(piece.high))
  total = max(pieces.sum(piece => piece.low), Int(min(most, i128(space))))
  lengths = divide(pieces, total)
  proof fair_to_items(items, space, pieces, lengths)
  lengths
}

// An item, once it's known whether the items grow or shrink. A frozen one has no weight.
data Piece { base: Int, weight: Size, low: Int, high: Int }
  where 0 <= low <= high and (weight > 0 or low == base == high)

fn frozen(length: Int) -> Piece { Piece { base: length, weight: 0, low: length, high: length } }

fn growing(item: Item, space: Int) -> Piece {
  natural = item.limits.natural()
  if item.grow == 0 { return frozen(natural) }
  Piece { base: item.limits.preferred, weight: item.grow, low: natural, high: item.longest(space) }
}

fn shrinking(item: Item) -> Piece {
  natural = item.limits.natural()
  if item.shrink == 0 { return frozen(natural) }
  Piece { base: item.limits.preferred, weight: item.shrink, low: item.limits.min, high: natural }
}

// Each unit of weight gets `spare / weight` pixels. To keep that exact, lengths are compared in
// *ticks*, of which a pixel has `weight`.
data Rate { spare: Int, weight: Int } where weight > 0

fn Rate.ticks(self, length: Int) -> i128 { i128(length) * @weight }
fn Rate.offer(self, piece: Piece) -> i128 { @ticks(piece.base) + i128(@spare) * piece.weight }
fn Rate.is_short(self, piece: Piece) -> Bool { @offer(piece) < @ticks(piece.low) }
fn Rate.is_long(self, piece: Piece) -> Bool { @offer(piece) > @ticks(piece.high) }

spec fn Rate.is_near(self, length: Int, ticks: Int) -> Bool {
  (length - 1) * @weight < ticks < (length + 1) * @weight
}

fn divide(pieces: [Piece], total: Int) -> List<Int> {
  proved require pieces.sum(piece => piece.low) <= total <= pieces.sum(piece => piece.high)
  claim result.size == pieces.size and result.sum() == total
  claim every i, piece in pieces { piece.low <= result[i] <= piece.high }
  claim is_fair_to_pieces(pieces, result)

  var rest = copy pieces
  loop {
    decreases total_weight(rest)
    invariant rest.size == pieces.size
    invariant every i, piece in pieces { piece.low <= rest[i].low and rest[i].high <= piece.high }
    invariant rest.sum(piece => piece.low) <= total <= rest.sum(piece => piece.high)
    invariant has_same_shares(pieces, rest, total)

    weight = rest.sum(piece => Int(piece.weight))
    if weight == 0 { return rest.map(piece => piece.base) }

    rate = Rate { spare: total - rest.sum(piece => piece.base), weight }
    if not rest.any(piece => rate.is_short(piece) or rate.is_long(piece)) {
      return round(rest, rate, total)
    }

    rest = freeze(rest, rate, total)
  }
}

spec fn total_weight(pieces: [Piece]) -> Int { pieces.sum(piece => Int(piece.weight)) }

spec fn Rate.divides(self, pieces: [Piece], total: Int) -> Bool {
  @weight == total_weight(pieces) and @spare == total - pieces.sum(piece => piece.base)
}

// Freezes the pieces on one side of their limits. If keeping to every limit would take more than
// there is, the rate has to fall, so the pieces that are too short now will stay too short.
// Otherwise it has to rise, and those that are too long will stay so.
fn freeze(pieces: [Piece], rate: Rate, total: Int) -> List<Piece> {
  proved require rate.divides(pieces, total)
  proved require pieces.sum(piece => piece.low) <= total <= pieces.sum(piece => piece.high)
  proved require pieces.any(piece => rate.is_short(piece) or rate.is_long(piece))
  claim total_weight(result) < total_weight(pieces)
  claim result.size == pieces.size
  claim every i, piece in pieces { piece.low <= result[i].low and result[i].high <= piece.high }
  claim result.sum(piece => piece.low) <= total <= result.sum(piece => piece.high)

  // A piece is only frozen at the length that it would have had anyway.
  claim has_same_shares(pieces, result, total) by { freezing_is_fair(pieces, result, total, rate) }

  var needed: i128 = 0
  for at, piece in pieces {
    invariant needed == pieces[..at].sum(each => rate.held(each))

    // Whichever side is frozen below, the pieces can still add up to the total.
    invariant needed >= pieces[..at].sum(each => rate.capped(each).low) * rate.weight
    invariant needed <= pieces[..at].sum(each => rate.raised(each).high) * rate.weight

    // The side that's chosen below has a piece to freeze.
    spec done = pieces[..at]
    spec offered = done.sum(each => each.base) * rate.weight + total_weight(done) * rate.spare
    spec if_raised = done.sum(each => Int(rate.raised(each).weight))
    spec if_capped = done.sum(each => Int(rate.capped(each).weight))

    invariant if_raised <= total_weight(done) and if_capped <= total_weight(done)
    invariant needed <= offered or if_raised < total_weight(done)
    invariant needed > offered
      or if_capped < total_weight(done)
      or done.all(each => not rate.is_short(each) and not rate.is_long(each))
    invariant needed >= offered or if_capped < total_weight(done)

    needed += max(rate.ticks(piece.low), min(rate.offer(piece), rate.ticks(piece.high)))
  }

  if needed > rate.ticks(total) {
    pieces.map(piece => rate.raised(piece))
  } else {
    pieces.map(piece => rate.capped(piece))
  }
}

fn Rate.raised(self, piece: Piece) -> Piece {
  if @is_short(piece) { frozen(piece.low) } else { piece }
}

fn Rate.capped(self, piece: Piece) -> Piece {
  if @is_long(piece) { frozen(piece.high) } else { piece }
}

// Rounds the edges between pieces to the nearest pixel, and not their lengths, so that no pixel is
// lost or gained.
fn round(pieces: [Piece], rate: Rate, total: Int) -> List<Int> {
  proved require rate.divides(pieces, total)
  proved require every piece in pieces { not rate.is_short(piece) and not rate.is_long(piece) }
  claim result.size == pieces.size and result.sum() == total
  claim every i, piece in pieces { piece.low <= result[i] <= piece.high }
  claim is_fair_to_pieces(pieces, result) by { rounding_is_fair(pieces, result, rate) }

  var lengths = List<Int>(), carry = i128(rate.weight / 2)
  for at, piece in pieces {
    invariant 0 <= carry < rate.weight and lengths.size == at
    invariant every i in 0..at { pieces[i].low <= lengths[i] <= pieces[i].high }

    // The carry is less than a pixel both before and after a piece, so its error is too.
    invariant every i in 0..at { rate.is_near(lengths[i], rate.held(pieces[i])) }
    invariant lengths.sum() * rate.weight + carry
      == rate.weight / 2
        + pieces[..at].sum(each => each.base) * rate.weight
        + pieces[..at].sum(each => Int(each.weight)) * rate.spare

    due = rate.offer(piece) + carry
    lengths.push(Int(due / rate.weight))
    carry = due % rate.weight
  }

  lengths
}

// Shares a length among boxes by weight, and freezes each box that reaches a limit.

part proofs/share

// How long a box may be, and would like to be, in one direction. `preferred` may be outside the
// limits, so that boxes which all prefer 0 come out in proportion to their weights.
pub data Limits { min: Int = 0, preferred: Int = 0, max: Int? = none }
  where min >= 0 and min <= (max else min)

pub fn Limits.exactly(length: Int) -> Limits {
  Limits { min: length, preferred: length, max: length }
}

// Returns the allowed length that's nearest to `length`.
pub fn Limits.nearest(self, length: Int) -> Int {
  claim @allows(result)
  claim if @allows(length) { result == length }

  max(@min, min(length, @max else length))
}

pub spec fn Limits.allows(self, length: Int) -> Bool { @min <= length <= (@max else length) }

// Returns the length that a box has when it neither grows nor shrinks.
pub fn Limits.natural(self) -> Int {
  claim @allows(result)
  claim result == @preferred
    or @preferred < result == @min
    or (@preferred > result and @max == result)

  @nearest(@preferred)
}

pub data Item { limits: Limits, grow: Size = 0, shrink: Size = 0 }

pub fn Item.is_rigid(self) -> Bool { @grow == 0 and @shrink == 0 }

// Returns the least that sharing can leave this item.
pub fn Item.shortest(self) -> Int {
  if @shrink > 0 { @limits.min } else { @limits.natural() }
}

// Returns the most that sharing `space` can give this item.
pub fn Item.longest(self, space: Int) -> Int {
  if @grow > 0 { @limits.max else max(space, @limits.natural()) } else { @limits.natural() }
}

// Returns this item's exact share at some rate, in that rate's ticks: its preferred length plus or
// minus its weight times the rate, held within its limits.
spec fn Item.exact_share(self, rate: Rate) -> Int {
  weight = if rate.spare > 0 { @grow } else { @shrink }
  offer = max(@limits.preferred * rate.weight + weight * rate.spare, @limits.min * rate.weight)
  if @limits.max is some(most) { min(offer, most * rate.weight) } else { offer }
}

// At whatever rate the exact shares add up to the same total as these lengths, each length is less
// than a pixel from its exact share.
pub spec fn is_fair(items: [Item], lengths: [Int]) -> Bool {
  lengths.size == items.size and every rate: Rate {
    if items.sum(item => item.exact_share(rate)) == lengths.sum() * rate.weight {
      every i, item in items { rate.is_near(lengths[i], item.exact_share(rate)) }
    }
  }
}

// That rules out a lopsided answer, so it isn't true merely for want of such a rate.
pub proof fn weights_matter(lengths: [Int]) {
  spec light = Item { limits: Limits {}, grow: 1 }
  spec heavy = Item { limits: Limits {}, grow: 3 }

  require is_fair([light, heavy], lengths) and lengths.sum() == 100

  claim lengths == [25, 75]

  spec rate = Rate { spare: 25, weight: 1 }
  prove [light, heavy].sum(item => item.exact_share(rate)) == 100
}

// Returns each item's length. They add up to `space`, or come as near to it as the items allow.
pub fn share(items: [Item], space: Int) -> List<Int> {
  claim terminates
  claim result.size == items.size
  claim every i, item in items { item.limits.allows(result[i]) }
  claim every i, item in items { item.shortest() <= result[i] <= item.longest(space) }
  claim result.sum()
    == max(items.sum(item => item.shortest()), min(space, items.sum(item => item.longest(space))))
  claim is_fair(items, result)

  // No item grows while another shrinks.
  spec natural = items.sum(item => item.limits.natural())
  claim every i, item in items {
    (space < natural or result[i] >= item.limits.natural())
      and (space > natural or result[i] <= item.limits.natural())
  }

  is_growing = items.sum(item => item.limits.natural()) < space
  parts = items.map(item => if is_growing { growing(item, space) } else { shrinking(item) })

  // Each unlimited part may take the whole space, so this sum can be too large for an Int.
  most = parts.sum(part => i128(part.high))
  total = max(parts.sum(part => part.low), Int(min(most, i128(space))))
  lengths = divide(parts, total)
  proof fair_to_items(items, space, parts, lengths)
  lengths
}

// An item, once it's known whether the items grow or shrink. A frozen one has no weight.
data Part { base: Int, weight: Size, low: Int, high: Int }
  where 0 <= low <= high and (weight > 0 or low == base == high)

fn frozen(length: Int) -> Part { Part { base: length, weight: 0, low: length, high: length } }

fn growing(item: Item, space: Int) -> Part {
  natural = item.limits.natural()
  if item.grow == 0 { return frozen(natural) }
  Part { base: item.limits.preferred, weight: item.grow, low: natural, high: item.longest(space) }
}

fn shrinking(item: Item) -> Part {
  natural = item.limits.natural()
  if item.shrink == 0 { return frozen(natural) }
  Part { base: item.limits.preferred, weight: item.shrink, low: item.limits.min, high: natural }
}

// Each unit of weight gets `spare / weight` pixels. To keep that exact, lengths are compared in
// *ticks*, of which a pixel has `weight`.
data Rate { spare: Int, weight: Int } where weight > 0

fn Rate.ticks(self, length: Int) -> i128 { i128(length) * @weight }
fn Rate.offer(self, part: Part) -> i128 { @ticks(part.base) + i128(@spare) * part.weight }
fn Rate.is_short(self, part: Part) -> Bool { @offer(part) < @ticks(part.low) }
fn Rate.is_long(self, part: Part) -> Bool { @offer(part) > @ticks(part.high) }

spec fn Rate.is_near(self, length: Int, ticks: Int) -> Bool {
  (length - 1) * @weight < ticks < (length + 1) * @weight
}

fn divide(parts: [Part], total: Int) -> List<Int> {
  proved require parts.sum(part => part.low) <= total <= parts.sum(part => part.high)
  claim result.size == parts.size and result.sum() == total
  claim every i, part in parts { part.low <= result[i] <= part.high }
  claim is_fair_to_parts(parts, result)

  var rest = copy parts
  loop {
    decreases total_weight(rest)
    invariant rest.size == parts.size
    invariant every i, part in parts { part.low <= rest[i].low and rest[i].high <= part.high }
    invariant rest.sum(part => part.low) <= total <= rest.sum(part => part.high)
    invariant has_same_shares(parts, rest, total)

    weight = rest.sum(part => Int(part.weight))
    if weight == 0 { return rest.map(part => part.base) }

    rate = Rate { spare: total - rest.sum(part => part.base), weight }
    if not rest.any(part => rate.is_short(part) or rate.is_long(part)) {
      return round(rest, rate, total)
    }

    rest = freeze(rest, rate, total)
  }
}

spec fn total_weight(parts: [Part]) -> Int { parts.sum(part => Int(part.weight)) }

spec fn Rate.divides(self, parts: [Part], total: Int) -> Bool {
  @weight == total_weight(parts) and @spare == total - parts.sum(part => part.base)
}

// Freezes the parts on one side of their limits. If keeping to every limit would take more than
// there is, the rate has to fall, so the parts that are too short now will stay too short.
// Otherwise it has to rise, and those that are too long will stay so.
fn freeze(parts: [Part], rate: Rate, total: Int) -> List<Part> {
  proved require rate.divides(parts, total)
  proved require parts.sum(part => part.low) <= total <= parts.sum(part => part.high)
  proved require parts.any(part => rate.is_short(part) or rate.is_long(part))
  claim total_weight(result) < total_weight(parts)
  claim result.size == parts.size
  claim every i, part in parts { part.low <= result[i].low and result[i].high <= part.high }
  claim result.sum(part => part.low) <= total <= result.sum(part => part.high)

  // A part is only frozen at the length that it would have had anyway.
  claim has_same_shares(parts, result, total) by { freezing_is_fair(parts, result, total, rate) }

  var needed: i128 = 0
  for at, part in parts {
    invariant needed == parts[..at].sum(each => rate.held(each))

    // Whichever side is frozen below, the parts can still add up to the total.
    invariant needed >= parts[..at].sum(each => rate.capped(each).low) * rate.weight
    invariant needed <= parts[..at].sum(each => rate.raised(each).high) * rate.weight

    // The side that's chosen below has a part to freeze.
    spec done = parts[..at]
    spec offered = done.sum(each => each.base) * rate.weight + total_weight(done) * rate.spare
    spec if_raised = done.sum(each => Int(rate.raised(each).weight))
    spec if_capped = done.sum(each => Int(rate.capped(each).weight))

    invariant if_raised <= total_weight(done) and if_capped <= total_weight(done)
    invariant needed <= offered or if_raised < total_weight(done)
    invariant needed > offered
      or if_capped < total_weight(done)
      or done.all(each => not rate.is_short(each) and not rate.is_long(each))
    invariant needed >= offered or if_capped < total_weight(done)

    needed += max(rate.ticks(part.low), min(rate.offer(part), rate.ticks(part.high)))
  }

  if needed > rate.ticks(total) {
    parts.map(part => rate.raised(part))
  } else {
    parts.map(part => rate.capped(part))
  }
}

fn Rate.raised(self, part: Part) -> Part {
  if @is_short(part) { frozen(part.low) } else { part }
}

fn Rate.capped(self, part: Part) -> Part {
  if @is_long(part) { frozen(part.high) } else { part }
}

// Rounds the edges between parts to the nearest pixel, and not their lengths, so that no pixel is
// lost or gained.
fn round(parts: [Part], rate: Rate, total: Int) -> List<Int> {
  proved require rate.divides(parts, total)
  proved require every part in parts { not rate.is_short(part) and not rate.is_long(part) }
  claim result.size == parts.size and result.sum() == total
  claim every i, part in parts { part.low <= result[i] <= part.high }
  claim is_fair_to_parts(parts, result) by { rounding_is_fair(parts, result, rate) }

  var lengths = List<Int>(), carry = i128(rate.weight / 2)
  for at, part in parts {
    invariant 0 <= carry < rate.weight and lengths.size == at
    invariant every i in 0..at { parts[i].low <= lengths[i] <= parts[i].high }

    // The carry is less than a pixel both before and after a part, so its error is too.
    invariant every i in 0..at { rate.is_near(lengths[i], rate.held(parts[i])) }
    invariant lengths.sum() * rate.weight + carry
      == rate.weight / 2
        + parts[..at].sum(each => each.base) * rate.weight
        + parts[..at].sum(each => Int(each.weight)) * rate.spare

    due = rate.offer(part) + carry
    lengths.push(Int(due / rate.weight))
    carry = due % rate.weight
  }

  lengths
}

// The price levels that a room keeps coming back to. Most changes go a rung or two up or down.
import ./rate { Cents }

// A rung takes a byte or two to list, which it earns back in about this many uses.
const least_uses = 4

// A level is also left off if it's used this many times less than the typical one.
const rarity = 24

pub type Ladder {
  pub readonly rungs: List<Cents>,
  // By a hash of a price, the place of a rung that it may be. That saves a search.
  hints: List<u16>,
}
  claim every i in 0..@rungs.size, j in i + 1..@rungs.size { @rungs[i] < @rungs[j] }

Ladder is Equal

// The prices have to rise. One that isn't above the last rung is left out.
pub fn Ladder.of(prices: [Cents]) -> Ladder {
  var rungs = List<Cents>()
  for price in prices {
    if rungs.is_empty() or rungs[rungs.size - 1] < price { rungs.push(price) }
  }

  var hints = List.filled(if rungs.is_empty() { 0 } else { 8 * rungs.size + 64 }, u16(0))
  for place, rung in rungs.first_items(1 << 16) {
    if edit hints.get(hint_for(rung, hints.size)) is some(hint) { hint = u16(place) }
  }

  Ladder { rungs, hints }
}

inline fn hash(price: Cents) -> u64 { u64(price) *% 0x9e37_79b9_7f4a_7c15 }

inline fn hint_for(price: Cents, hint_count: Size) -> Int {
  Int.wrap(hash(price).mul_high(u64(hint_count)))
}

// Finds the ladder from the price that each change led to.
pub fn discover(changed_to: [Cents]) -> Ladder {
  var tally = Tally.new()
  for price in changed_to { tally.add(price, 1) }
  tally.ladder()
}

// Counts how often each price is used. Most are counted in a slot, and only reach the Map when
// another price needs it.
pub type Tally { uses: Map<Cents, Int> = Map(), slots: List<(Cents, Int)> }

const slot_bits = 10

pub fn Tally.new() -> Tally { Tally { slots: List.filled(1 << slot_bits, (0, 0)) } }

pub inline fn Tally.add(edit self, price: Cents, count: Int) {
  edit slot = @slots[hash(price) >> (64 - slot_bits)]
  if slot.0 != price {
    if slot.1 > 0 { @uses.get_or_insert(slot.0, 0) += slot.1 }
    slot = (price, 0)
  }

  slot.1 += count
}

// One-off prices are left out, since each would cost its place in the list, and would lengthen
// every step that passed it.
pub fn Tally.ladder(take self) -> Ladder {
  for (price, count) in @slots {
    if count > 0 { @uses.get_or_insert(price, 0) += count }
  }

  // This is the average, over all changes, of how often their price is used.
  counts = @uses.values()
  typical = counts.sum(count => i128(count) * count) / max(counts.sum(), 1)
  least = max(least_uses, Int(typical) / rarity)
  Ladder.of(@uses.keys().filter(price => @uses[price] >= least).sorted())
}

// Returns whether nearly every whole amount in the middle of a long ladder is a rung, and no other
// is. Counting such rungs says no more than the amount does, and takes longer.
pub fn Ladder.is_every_amount(self) -> Bool {
  middle = @rungs[@rungs.size / 4..@rungs.size - @rungs.size / 4]
  middle.size >= 16
    and middle.all(rung => rung % 100 == 0)
    and middle[middle.size - 1] - middle[0] <= 110 * middle.size
}

// Returns the rung that's `steps` above the price, or below it if that's negative. The price
// needn't be on the ladder, and then the nearest rung each way is one step away.
pub inline fn Ladder.climb(self, price: Cents, steps: Int) -> Cents? {
  claim if result is some(rung) {
    @rungs.has(rung) and (rung > price) == (steps > 0) and rung != price
  }

  if steps == 0 { return none }
  (below, is_rung) = @locate(price)
  @rungs.get(try (below - Int((steps > 0) & (not is_rung))).checked_add(steps))
}

// Returns none if `to` isn't a rung, or is where it starts.
pub inline fn Ladder.steps(self, from: Cents, to: Cents) -> Int? {
  claim (result is not none) == (@rungs.has(to) and to != from)
  claim if result is some(steps) { @climb(from, steps) == to }

  if @rungs.is_empty() or to == from { return none }
  place = try @place_of(to)
  (below, is_rung) = @locate(from)
  place - below + Int((to > from) & (not is_rung))
}

// Returns how many rungs are below the price, or none if it isn't one itself.
pub inline fn Ladder.place_of(self, price: Cents) -> Size? {
  claim if result is some(place) { @rungs.get(place) == price } else { not @rungs.has(price) }

  (below, is_rung) = @locate(price)
  if is_rung { below } else { none }
}

// Returns how many rungs are below the price, and whether it's one itself.
inline fn Ladder.locate(self, price: Cents) -> (Size, Bool) {
  claim result.0 <= @rungs.size
  claim every i in 0..@rungs.size { (i < result.0) == (@rungs[i] < price) }
  claim result.1 == (@rungs.get(result.0) == price)

  if @hints.get(hint_for(price, @hints.size)) is some(hint) and @rungs.get(hint) == price {
    return (Int(hint), true)
  }

  below = @count_up_to(price - 1)
  (below, @rungs.get(below) == price)
}

fn Ladder.count_up_to(self, price: Int) -> Size {
  claim result <= @rungs.size
  claim every i in 0..@rungs.size { (i < result) == (@rungs[i] <= price) }

  @rungs.partition_point(rung => rung <= price)
}

import random

test "climbing from a rung, from between two and from beyond the ends" {
  ladder = Ladder.of([100, 120, 150])
  expect [-2, -1, 0, 1, 2].map(n => ladder.climb(120, n)) == [none, 100, none, 150, none]
  expect [-2, -1, 0, 1, 2].map(n => ladder.climb(130, n)) == [100, 120, none, 150, none]
  expect ladder.climb(0, 1) == 100 and ladder.climb(999, -1) == 150
  expect ladder.steps(130, 100) == -2 and ladder.steps(100, 130) is none
}

test "the levels in steady use are the ladder" {
  levels: List<Cents> = [9900, 7900, 12_900, 0]
  steady = List.filled_by(800, i => levels[i % 4])
  expect discover(steady + [8415, 8415, 8415, 8415, 8415, 10_000]).rungs == [0, 7900, 9900, 12_900]
}

test "prices that seldom repeat make no ladder" {
  expect discover([]).rungs.is_empty() and discover([3, 1, 2]).rungs.is_empty()
  expect discover([3, 1, 3, 1, 3, 1, 3]).rungs == [3]
}

// The plain version, which counts in a Map.
fn plainly_discover(changed_to: [Cents]) -> Ladder {
  var uses = Map<Cents, Int>()
  for price in changed_to { uses.increment(price) }
  typical = changed_to.sum(price => uses[price]) / max(changed_to.size, 1)
  least = max(least_uses, typical / rarity)
  Ladder.of(uses.keys().filter(price => uses[price] >= least).sorted())
}

test "a tally finds the plain version's ladder, with more prices than slots" (
  seed: Int,
  most: u16,
) {
  var rng = random.new(seed)
  prices: List<Cents> = List.filled_by(5000, _ => rng.below(rng.below(Int(most) + 1) + 1))
  expect discover(prices) == plainly_discover(prices)
}

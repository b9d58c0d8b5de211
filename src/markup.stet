// How far one room's price is above another's, and how to tell that from samples of the two.
import ./rate { Cents }

pub type Markup = amount(Cents) | percent(Percent)

// The marked-up price is rounded to a multiple of `unit`.
pub data Percent { points: BasisPoints, unit: Unit, rounding: Rounding }

// Hundredths of a percent.
pub type BasisPoints = Int where 0 <= it <= max_points
const hundred_percent = 10_000
const max_points = 100 * hundred_percent

// These two are saved by their positions. The earlier of two that fit equally well is chosen.
pub table Unit | cents: Int {
  thousand     | 100_000
  hundred      | 10_000
  ten          | 1000
  five         | 500
  one          | 100
  fifty_cents  | 50
  ten_cents    | 10
  five_cents   | 5
  cent         | 1
}

pub table Rounding | phrase: Str {
  half_up          | "to the nearest"
  up               | "up to the next"
  down             | "down to the last"
  half_even        | "half-even to the nearest"
}

Markup is Shown {
  fn text(self) -> Text {
    match self {
      :amount(cents) => rate.cents_text(cents)
      :percent(percent) => {
        unit = rate.cents_text(percent.unit.cents)
        "{rate.cents_text(percent.points)}%, rounded {percent.rounding.phrase} {unit}"
      }
    }
  }
}

// Returns none if the result is more than any price can be.
pub inline fn Markup.apply(self, price: Cents) -> Cents? {
  match self {
    :amount(cents) => Cents.of(price + cents)
    :percent(percent) => if price < 1 << 40 {
      percent.apply_to_small(price)
    } else {
      percent.apply(price)
    }
  }
}

fn Percent.apply(self, price: Cents) -> Cents? {
  exact = i128(price) * (hundred_percent + @points)
  step = @unit.cents * hundred_percent
  var steps = (exact + bias(@rounding, step)) / step
  if @rounding is :half_even and steps % 2 == 1 and steps * step - exact == step / 2 { steps -= 1 }
  Cents.of(steps * @unit.cents)
}

// For nearly any real price, one word is enough.
inline fn Percent.apply_to_small(self, price: Cents) -> Cents? {
  require price < 1 << 40
  claim result == @apply(price)

  exact = price * (hundred_percent + @points)
  step = @unit.cents * hundred_percent
  var steps = Int(u64(exact + bias(@rounding, step)) / u64(step))
  if @rounding is :half_even and steps % 2 == 1 and steps * step - exact == step / 2 { steps -= 1 }
  Cents.of(steps * @unit.cents)
}

// What to add before rounding down.
inline fn bias(rounding: Rounding, step: Int) -> Int {
  match rounding {
    :half_up | :half_even => step / 2
    :up => step - 1
    :down => 0
  }
}

// The prices of two rooms in one snapshot, for one night.
pub data Pair { base: Cents, price: Cents }

// `hits` is how many of the samples the markup gets exactly right.
pub data Fit { markup: Markup, hits: Int }

// Percentages are worked out from this many of the commonest pairs.
const pairs_solved = 24

// Returns the markup that explains the most samples, or none if the price is never above the base
// or equal to it. An amount wins a tie, and then the rounder percentage.
pub fn best_fit(samples: [Pair]) -> Fit? {
  var counts = Map<Pair, Int>(), differences = Map<Cents, Int>()
  for pair in samples {
    if pair.price < pair.base { continue }
    counts.increment(pair)
    differences.increment(pair.price - pair.base)
  }

  commonest = try differences.entry_list().max_by(entry => entry.value)
  var best = Fit { markup: :amount(commonest.key), hits: commonest.value }
  if best.hits == samples.size { return best }

  pairs = counts.map((pair, count) => (pair, count)).sorted_by(((_, count)) => -count)
  for unit in Unit.all {
    for rounding in Rounding.all {
      points = likeliest_points(pairs.first_items(pairs_solved), unit, rounding) else continue
      markup = Markup.percent(Percent { points, unit, rounding })
      hits =
        pairs.sum(((pair, count)) => if markup.apply(pair.base) == pair.price { count } else { 0 })
      is_rounder = best.markup is :percent(rival) and roundness(points) > roundness(rival.points)
      if hits > best.hits or (hits == best.hits and is_rounder) { best = Fit { markup, hits } }
    }
  }

  best
}

// The basis points that could explain a pair, including both ends.
data Interval { low: BasisPoints, high: BasisPoints, count: Int }

// Rounding hides the exact percentage, so each pair allows an interval. This finds where the most
// of those overlap, and returns the roundest number there.
fn likeliest_points(pairs: [(Pair, Int)], unit: Unit, rounding: Rounding) -> BasisPoints? {
  intervals = pairs.filter_map(((pair, count)) => interval_for(pair, count, unit, rounding))
  low = (try intervals.max_by(candidate => {
    intervals.sum(other => if other.low <= candidate.low <= other.high { other.count } else { 0 })
  })).low

  high =
    try intervals.filter(other => other.low <= low <= other.high).map(other => other.high).min()
  step = try round_steps.first_where(step => low.round_up(step) <= high)
  middle = (low + high + step) / 2 / step * step
  middle.clamp(low.round_up(step), high / step * step)
}

fn interval_for(pair: Pair, count: Int, unit: Unit, rounding: Rounding) -> Interval? {
  if pair.base == 0 or pair.price % unit.cents != 0 { return none }
  step = unit.cents * hundred_percent
  var least = i128(pair.price) * hundred_percent - bias(rounding, step), most = least + step - 1
  if rounding is :half_even {
    // An even multiple gets the ties on both sides, and an odd one gets neither.
    if pair.price / unit.cents % 2 == 0 { most += 1 } else { least += 1 }
  }

  low = max((least + pair.base - 1) / pair.base - hundred_percent, 0)
  high = min(most / pair.base - hundred_percent, max_points)
  if low <= high { Interval { low: Int(low), high: Int(high), count } } else { none }
}

const round_steps = [500, 100, 50, 10, 1]

fn roundness(points: BasisPoints) -> Int { round_steps.count(step => points % step == 0) }

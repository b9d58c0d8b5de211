import ./samples { levels }

fn percent(points: BasisPoints, unit: Unit, rounding: Rounding) -> Markup {
  :percent(Percent { points, unit, rounding })
}

fn pairs_for(markup: Markup) -> List<Pair> {
  levels.map(base => Pair { base, price: markup.apply(base) else panic("the levels are low") })
}

test "each way of rounding, worked by hand" {
  // 10% above these are 126.50, 137.50 and 108.90.
  (rounding, expected) = each(
    (Rounding.half_up, [127, 138, 109]),
    (Rounding.half_even, [126, 138, 109]),
    (Rounding.up, [127, 138, 109]),
    (Rounding.down, [126, 137, 108]),
  )

  for i, base in [115, 125, 99] {
    expect percent(1000, :one, rounding).apply(base * 100) == expected[i] * 100
  }

  expect percent(1000, :five, rounding).apply(10_000) == 11_000
}

test "a percentage agrees with the library's arithmetic" (base: u32, markup: Percent) {
  times = 10_000 + markup.points
  over = 10_000 * markup.unit.cents
  steps = try match markup.rounding {
    :half_up => Int(base).mul_div(times, over, :half_up)
    :half_even => Int(base).mul_div(times, over, :half_even)
    :up => some((Int(base) * times).ceil_div(over))
    :down => some(Int(base) * times / over)
  }

  expect Markup.percent(markup).apply(base) == steps * markup.unit.cents
}

test "a markup can't pass the highest price" {
  expect each(Markup.amount(1), percent(1, :cent, :down)).apply(rate.max_cents) is none
}

test "the markup is found despite exceptions" {
  markup = each(
    Markup.amount(0),
    Markup.amount(2550),
    percent(1500, :one, :half_up),
    percent(1250, :cent, :half_up),
    percent(4000, :five, :up),
    percent(1000, :one, :half_even),
    percent(22_500, :one, :down),
  )

  exceptions = [
    Pair { base: 0, price: 0 },
    Pair { base: 7900, price: 5 },
    Pair { base: 1, price: 999 },
  ]
  fit = try best_fit(pairs_for(markup) + exceptions + pairs_for(markup))
  expect fit.markup == markup
}

test "whatever the markup, one that's as good is found" (markup: Percent) {
  pairs = pairs_for(:percent(markup)).filter(pair => pair.price >= pair.base)
  if not pairs.is_empty() { expect (try best_fit(pairs)).hits == pairs.size }
}

test "a cheaper room has no markup" {
  expect best_fit([]) is none and best_fit([Pair { base: 100, price: 99 }]) is none
}

test "a fit's hits are real" (pairs: List<Pair>) {
  fit = best_fit(pairs) else return
  expect fit.hits >= 1
  expect fit.hits
    == pairs.count(pair => pair.price >= pair.base and fit.markup.apply(pair.base) == pair.price)
}

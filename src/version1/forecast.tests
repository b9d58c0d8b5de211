fn row_of(rates: [Rate]) -> Row {
  var row = [missing; sheet_nights]
  row[..rates.size].copy_from(rates)
  row
}

fn priced(prices: [Cents]) -> List<Rate> { prices.map(cents => Rate.of(cents)) }

// Takes the forecast to the next snapshot, and returns the moves as (start, end, action). If it has
// a parent, it's linked to be 20 above that.
fn Forecast.moves_to(edit self, rates: [Rate], parent: [Rate] = []) -> List<(Int, Int, Action)> {
  @next_snapshot(Span { start: 0, end: rates.size })
  if parent.size > 0 { @follow(row_of(parent), :amount(20)) }
  var moves = List<(Int, Int, Action)>(), from: Edge = 0
  while @next_move(row_of(rates), from) is some(move) {
    expect @make(move)
    moves.push((move.span.start, move.span.end, move.action))
    from = move.span.end
  }

  expect @row() == row_of(rates)
  moves
}

fn starting_at(prices: [Cents]) -> Forecast {
  var forecast = Forecast.new(Ladder.of([100, 120, 150, 200]))
  _ = forecast.moves_to(priced(prices))
  forecast
}

test "a snapshot like the last takes no moves" {
  var forecast = starting_at([100, 120, 150])
  expect forecast.moves_to(priced([100, 120, 150])).is_empty()
}

test "nights at different prices change in one move" {
  (prices, action) = each(
    ([100, 120, 150, 200, 100], Action.climb(1)),
    ([100, 105, 125, 155, 100], Action.add(5)),
    ([100, 0, 0, 0, 100], Action.set(0)),
  )

  var forecast = starting_at([100, 100, 120, 150, 100])
  expect forecast.moves_to(prices.map(cents => Rate.of(cents))) == [(1, 4, action)]
}

test "a closed night keeps its price for when it reopens" {
  var forecast = starting_at([100, 120, 150])
  expect forecast.moves_to([closed, closed, missing]) == [(0, 2, :close), (2, 3, :drop)]
  expect forecast.moves_to(priced([100, 120, 150])) == [(0, 3, :reopen)]
}

test "a new night is expected to be like the one a week before" {
  var forecast = starting_at([150, 100, 100, 100, 100, 100, 100])
  expect forecast.moves_to(priced([150, 100, 100, 100, 100, 100, 100, 150, 100])).is_empty()
}

test "a move off the ladder, or below nothing, is impossible" {
  var forecast = starting_at([120])
  action = each(Action.climb(3), Action.climb(-2), Action.add(-121), Action.add(max_cents))
  expect not forecast.make(Move { span: Span { start: 0, end: 1 }, action })
}

test "a linked room takes no moves while it keeps to its link" {
  var forecast = starting_at([])
  expect forecast.moves_to(priced([120, 140]) + [closed], priced([100, 120]) + [closed]).is_empty()
  expect forecast.moves_to(priced([170, 20]) + [closed], priced([150, 0, 100])).is_empty()
}

test "an exception lasts until it's undone" {
  var forecast = starting_at([])
  expect forecast.moves_to(priced([125, 145]), priced([100, 120])) == [(0, 2, :add(5))]
  expect forecast.moves_to(priced([145, 175]), priced([120, 150])).is_empty()
  expect forecast.moves_to(priced([145, 175]), priced([100, 200])) == [(0, 2, :hold)]
  expect forecast.moves_to(priced([120, 220]), priced([100, 200])) == [(0, 2, :rejoin)]
}

test "a linked room stays on sale when its parent closes, and follows it again later" {
  var forecast = starting_at([])
  _ = forecast.moves_to(priced([120]), priced([100]))
  expect forecast.moves_to(priced([120]), [closed]).is_empty()
  expect forecast.moves_to(priced([150]), [closed]) == [(0, 1, :climb(1))]
  expect forecast.moves_to(priced([220]), priced([200])).is_empty()
}

type Pick = Int where 0 <= it < 8

test "the moves lead to any row from any other" (rows: List<[(Pick, Pick); 12]>, is_linked: Bool) {
  rates = priced([0, 100, 120, 125, 200, max_cents]) + [closed, missing]
  var forecast = starting_at([])
  for picks in rows {
    parent = picks.map(pick => rates[pick.1])
    _ = forecast.moves_to(picks.map(pick => rates[pick.0]), if is_linked { parent } else { [] })
  }
}

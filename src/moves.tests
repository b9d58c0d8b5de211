import ./page { cell_at }

const rungs: List<Cents> = [100, 120, 150, 200]

fn priced(prices: [Cents]) -> List<Rate> { prices.map(cents => Rate.of(cents)) }

// The first row is the openings.
fn page_from(rows: [List<Rate>]) -> Page {
  var made = Page.new(0)
  for row, rates in rows {
    for column, rate in rates {
      if row == 0 {
        made.openings[column] = rate
      } else if rate != rows[row - 1][column] {
        made.push((100 + row) * row_stride + column, rate)
      }
    }
  }

  made
}

fn played(openings: Openings, moves: [Move], guide: Guide?, columns: Columns) -> Page {
  var player = Player.new(0, columns, guide, openings.shares_closures)
  for column, action in openings.actions { expect player.open(column, action, Ladder.of(rungs)) }
  for move in moves { expect player.make(move, Ladder.of(rungs)) }
  player.finish()
}

fn Page.only(self, column: Column) -> Page {
  var narrow = Page.new(@number)
  narrow.openings = @openings
  for change in @changes {
    if change.cell() % row_stride == column { narrow.push(change.cell(), @rate_of(change)) }
  }

  narrow
}

// Returns the openings, and the moves as (row, start, end, action), having checked that they lead
// to the rows. If there's a parent, the room is linked to be 20 above it.
fn told(
  rows: [List<Rate>],
  parent_rows: [List<Rate>] = [],
) -> (List<Action>, List<(Int, Int, Int, Action)>) {
  (real, parent) = (page_from(rows), page_from(parent_rows))
  guide = if parent_rows.is_empty() { none } else { Guide { page: parent, markup: :amount(20) } }
  var moves = List<Move>()
  openings = tell(real, Ladder.of(rungs), guide, move => moves.push(move))
  expect played(openings, moves, guide, all_columns) == real

  narrow = parent.only(1)
  narrow_guide = if guide is none { none } else { Guide { page: narrow, markup: :amount(20) } }
  expect played(openings, moves, narrow_guide, Columns { start: 1, end: 2 }) == real.only(1)

  (
    openings.actions,
    moves.map(move => {
      start = move.start % row_stride
      (move.start / row_stride - 100, start, start + move.nights, move.action)
    }),
  )
}

test "nights at different prices change in one move" {
  (prices, action) = each(
    ([100, 120, 150, 200, 100], Action.climb(1)),
    ([100, 105, 125, 155, 100], Action.add(5)),
    ([100, 0, 0, 0, 100], Action.set(0)),
  )

  rows = [priced([100, 100, 120, 150, 100]), prices.map(cents => Rate.of(cents))]
  expect told(rows).1 == [(1, 1, 4, action)]
}

test "a closed night keeps its price for when it reopens" {
  open = priced([100, 120, 150])
  expect told([open, [closed, closed, missing], open]).1
    == [(1, 0, 2, :close), (1, 2, 3, :drop), (2, 0, 3, :reopen)]
}

test "a night is expected to open like the one a week before" {
  expect told([priced([150, 100, 100, 100, 100, 100, 100, 150, 100])]).0[2..]
    .all(action => action is :hold)
}

test "a move off the ladder, or below nothing, is impossible" {
  var player = Player.new(0, all_columns, none, false)
  expect player.open(0, :set(120), Ladder.of(rungs))
  action = each(Action.climb(3), Action.climb(-2), Action.add(-121), Action.add(max_cents))
  expect not player.make(Move { start: cell_at(0, 9), nights: 1, action }, Ladder.of(rungs))
}

test "a linked room takes no moves while it keeps to its link, and closes with its parent" {
  parent = [priced([100, 120]), [closed, Rate.of(0)], priced([150, 0])]
  expect told([priced([120, 140]), [closed, Rate.of(20)], priced([170, 20])], parent)
    == ([:hold, :hold], [])
}

test "a supplement moves with the parent, and an override doesn't" {
  parent = [100, 100, 150, 200, 200].map(cents => priced([cents, cents]))
  rows = [[120, 120], [125, 99], [175, 99], [225, 99], [220, 220]].map(prices => priced([
    prices[0],
    prices[1],
  ]))
  expect told(rows, parent).1 == [(1, 0, 1, :shift(5)), (1, 1, 2, :add(-21)), (4, 0, 2, :rejoin)]
}

test "a linked room stays on sale when its parent closes, and follows it again later" {
  parent: List<List<Rate>> = [priced([100]), [closed], [closed], priced([130]), priced([200])]
  expect told([120, 120, 150, 150, 220].map(cents => priced([cents])), parent).1
    == [(2, 0, 1, :climb(1))]
}

type Pick = Int where 0 <= it < 8

test "the moves lead to any row from any other" (rows: List<[(Pick, Pick); 12]>, is_linked: Bool) {
  rates = priced([0, 100, 120, 125, 200, max_cents]) + [closed, missing]
  shown = rows.first_items(200)
  parent = shown.map(picks => picks.map(pick => rates[pick.1]))
  _ = told(
    shown.map(picks => picks.map(pick => rates[pick.0])),
    if is_linked { parent } else { [] },
  )
}

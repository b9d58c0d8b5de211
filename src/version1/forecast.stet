// What a sheet's next row is expected to hold, and the moves that turn that into the real one.
//
// The packer and the unpacker each keep a Forecast, and make the same moves on it. A night is
// expected to stay as it was. One that has just gone on sale is expected to be like the same night
// of the week before. A linked room's price is expected to move with its parent's, so its moves are
// just the exceptions.
import /src/history { Column, Row, sheet_nights }
import /src/ladder { Ladder }
import /src/markup { Markup }
import /src/rate { Cents, Rate, closed, max_cents, missing }

pub type Offset = Int where -max_cents <= it <= max_cents

// Each is done to every night of a span.
pub type Action =
  | close
  | drop           // The snapshot has no line for the night.
  | reopen         // It's on sale again, at the price that it would have had.
  | climb(Offset)  // Its price goes this many rungs up the ladder.
  | add(Offset)    // Its price goes up by this many cents.
  | set(Cents)
  | rejoin  // It goes back to the price that its link gives.
  | hold    // It keeps its price, though its parent's has moved.

// The columns from `start` up to `end`, which isn't included.
pub data Span { start: Edge, end: Edge } where start <= end
pub type Edge = Int where 0 <= it <= sheet_nights

pub data Move { span: Span, action: Action }

// What's known of a night that bears on whether it will move, and how.
pub type Cue =
  | open
  | closed
  | missing
  | new
  | parent_closed  // It's on sale, and its parent has just gone off sale.
  | parent_opened  // It's off sale, and its parent has just come on sale.
  | adrift         // Its parent's price has moved, and its own wasn't what the link gave.

pub type Forecast {
  pub readonly ladder: Ladder,
  pub readonly window: Span = Span { start: 0, end: 0 },  // the nights that this snapshot covers
  pub readonly cues_end: Edge = 0,  // No night from here on has a special reason to move.
  cues: [Cue?; sheet_nights] = [none; sheet_nights],  // those special reasons
  rates: Row = [missing; sheet_nights],

  // A night that isn't on sale still has the price that it would reopen at.
  prices: [Cents; sheet_nights] = [0; sheet_nights],

  // The rest is for a linked room.
  parent_rates: Row = [missing; sheet_nights],
  linked: Row = [missing; sheet_nights],  // the parent's price marked up, while it has one
  held: [Cents; sheet_nights] = [0; sheet_nights],  // the prices before following the parent

  // How far the price was above the link's. That's expected to last, as a season's supplement does.
  premiums: [Offset; sheet_nights] = [0; sheet_nights],
}

pub fn Forecast.new(take ladder: Ladder) -> Forecast { Forecast { ladder } }

pub fn Forecast.next_snapshot(edit self, window: Span) {
  first_new = max(@window.end, window.start)
  @window = window
  @cues_end = 0
  @cues.fill(none)
  for column in first_new..window.end {
    @give_cue(column, :new)
    if column == 0 { continue }
    like = if column >= 7 { column - 7 } else { column - 1 }
    @rates[column] = @rates[like]
    @prices[column] = @prices[like]
    @premiums[column] = @premiums[like]
  }
}

fn Forecast.give_cue(edit self, column: Column, cue: Cue) {
  @cues[column] = cue
  @cues_end = max(@cues_end, column + 1)
}

// For a linked room, this comes between next_snapshot and the moves.
pub fn Forecast.follow(edit self, parent: Row, markup: Markup) {
  @held = @prices
  for column in @window.start..@window.end {
    if parent[column] != @parent_rates[column] { @follow_night(column, parent[column], markup) }
  }
}

fn Forecast.follow_night(edit self, column: Column, parent: Rate, markup: Markup) {
  cue = @cue(column)
  was_linked = @linked[column] != missing
  @parent_rates[column] = parent

  marked_up = if parent.cents() is some(base) { markup.apply(base) } else { none }
  linked = marked_up else {
    @linked[column] = missing
    if cue is :new and parent == closed { @rates[column] = closed }
    if cue is :open { @give_cue(column, :parent_closed) }
    return
  }

  @linked[column] = Rate.of(linked)
  @prices[column] = Cents.of(linked + @premiums[column]) else linked
  if cue is :open | :new {
    @rates[column] = Rate.of(@prices[column])
    if cue is :open and @premiums[column] != 0 { @give_cue(column, :adrift) }
  } else if not was_linked {
    @give_cue(column, :parent_opened)
  }
}

pub fn Forecast.price(self, column: Column) -> Cents { @prices[column] }

pub fn Forecast.cue(self, column: Column) -> Cue {
  if @cues[column] is some(cue) { return cue }
  if @rates[column] == closed { return :closed }
  if @rates[column] == missing { :missing } else { :open }
}

// Returns the row that the moves so far have led to.
pub fn Forecast.row(self) -> Row {
  var row = [missing; sheet_nights]
  row[@window.start..@window.end].copy_from(@rates[@window.start..@window.end])
  row
}

// Returns none if the action would go off the end of the ladder or out of a price's range, or if
// there's no linked price to rejoin.
fn Forecast.outcome(self, column: Column, action: Action) -> Rate? {
  // Only closing a night closes it, whatever happens to its price.
  claim (result == closed) == (action is :close)

  price = @prices[column]
  match action {
    :close => closed
    :drop => missing
    :reopen => Rate.of(price)
    :climb(steps) => Rate.of(try @ladder.climb(price, steps))
    :add(cents) => Rate.of(try Cents.of(price + cents))
    :set(cents) => Rate.of(cents)
    :rejoin => Rate.of(try @linked[column].cents())
    :hold => Rate.of(@held[column])
  }
}

// Returns false if the move is impossible, which only one from a damaged archive is.
pub fn Forecast.make(edit self, move: Move) -> Bool {
  for column in move.span.start..move.span.end {
    rate = @outcome(column, move.action) else return false
    @rates[column] = rate
    cents = rate.cents() else continue
    @prices[column] = cents
    if @linked[column].cents() is some(linked) { @premiums[column] = cents - linked }
  }

  true
}

// Returns the move that puts right the most nights, from the first at or after `from` that isn't as
// it was forecast. Returns none if they all are.
pub fn Forecast.next_move(self, real: Row, from: Edge) -> Move? {
  var start = max(from, @window.start)
  while start < @window.end and real[start] == @rates[start] { start += 1 }
  if start >= @window.end { return none }

  cents = real[start].cents()
    else return @stretch(if real[start] == closed { :close } else { :drop }, start, real).0

  // The cheapest to code come first, and win a tie.
  price = @prices[start]
  var best = @stretch(:reopen, start, real)
  if @linked[start] != missing {
    keep_better(edit best, @stretch(:rejoin, start, real))
    keep_better(edit best, @stretch(:hold, start, real))
  }

  if @ladder.steps(price, cents) is some(steps) {
    keep_better(edit best, @stretch(:climb(steps), start, real))
  }

  keep_better(edit best, @stretch(:add(cents - price), start, real))
  keep_better(edit best, @stretch(:set(cents), start, real))
  best.0
}

fn keep_better(edit best: (Move, Int), other: (Move, Int)) {
  if other.1 > best.1 { best = other }
}

// A span may pass over this many nights in a row that are already right. Beyond that, a second move
// is cheaper.
const max_bridge = 2

// Returns the longest move with this start and action, and how many nights it puts right.
fn Forecast.stretch(self, action: Action, start: Column, real: Row) -> (Move, Int) {
  var end = start, put_right = 0
  for column in start..@window.end {
    if column > end + max_bridge or @outcome(column, action) != real[column] { break }
    if real[column] != @rates[column] {
      end = column + 1
      put_right += 1
    }
  }

  (Move { span: Span { start, end }, action }, put_right)
}

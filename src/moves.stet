// Tells a page as moves across spans of nights, and plays those back.
//
// The packer and the unpacker each forecast every night, and a move is only needed where that's
// wrong. A night is expected to open like the same night of the week before, and then to stay as it
// is. A linked room's price is expected to move with its parent's, so its moves are just the
// exceptions. Once a night has opened, its forecast depends on no other night.
import ./ladder { Ladder }
import ./markup { Markup }
import ./page { Cell, Change, Column, Page, PageNumber, page_nights, row_stride }
import ./rate { Cents, Rate, closed, max_cents, missing }

pub type Offset = Int where -max_cents <= it <= max_cents

// Each is done to every night of a span.
pub type Action =
  | close
  | drop           // The snapshot has no line for the night.
  | reopen         // It's on sale, at the price that it would have had.
  | rejoin         // It goes back to the price that its link gives.
  | hold           // It keeps its price, though its parent's has moved. Or it opens as forecast.
  | climb(Offset)  // Its price goes this many rungs up the ladder.
  | add(Offset)    // Its price goes up by this many cents.
  | shift(Offset)  // The same, and it goes on following its parent at that new distance.
  | set(Cents)

// The span is `nights` cells of one row.
pub data Move { start: Cell, nights: u8, action: Action }

// For a linked room, its parent's page of the same nights.
pub data Guide { page: read Page, markup: Markup }

// How a page's nights open. Those that have no action here don't.
pub data Openings {
  actions: List<Action>,
  shares_closures: Bool,  // A night goes off sale with its parent's, and comes back with it.
}

type Forecast {
  rate: Rate = missing,
  price: Cents = 0,  // A night that isn't on sale still has the price that it would reopen at.

  // The rest is for a linked room. It follows its parent while `price` is `linked + premium`.
  linked: Rate = missing,  // the parent's last price, marked up
  premium: Offset = 0,
  is_parent_off_sale: Bool = false,
}

inline fn Forecast.follow(edit self, parent: Rate, markup: Markup, shares_closures: Bool) {
  base = parent.cents() else {
    @is_parent_off_sale = true
    if shares_closures { @rate = parent }
    return
  }

  linked = markup.apply(base) else return
  was_following = if @linked.cents() is some(before) { @price == before + @premium } else { true }
  if was_following { @price = Cents.of(linked + @premium) else linked }
  if @rate.cents() is not none or (shares_closures and @is_parent_off_sale) {
    @rate = Rate.of(@price)
  }

  @linked = Rate.of(linked)
  @is_parent_off_sale = false
}

// `held` is the price before following the parent. Returns none if the action would go off the end
// of the ladder or out of a price's range, or if there's no linked price to rejoin.
inline fn Forecast.outcome(self, action: Action, held: Cents, ladder: Ladder) -> Rate? {
  // Only closing a night closes it, whatever happens to its price.
  claim (result == closed) == (action is :close)

  match action {
    :add(cents) | :shift(cents) => Rate.of(try Cents.of(@price + cents))
    :climb(steps) => Rate.of(try ladder.climb(@price, steps))
    :close => closed
    :drop => missing
    :reopen => Rate.of(@price)
    :rejoin => Rate.of(try @linked.cents())
    :hold => Rate.of(held)
    :set(cents) => Rate.of(cents)
  }
}

inline fn Forecast.correct(edit self, rate: Rate, is_shift: Bool) {
  @rate = rate
  cents = rate.cents() else return
  @price = cents
  linked = @linked.cents() else return
  if is_shift or cents == linked { @premium = cents - linked }
}

// There's one for each column that a cell can name, so that looking it up needs no test.
type Forecasts = [Forecast; row_stride]

inline fn forecast_opening(
  nights: Forecasts,
  column: Column,
  guide: Guide?,
  shares_closures: Bool,
) -> Forecast {
  like = if column == 0 {
    Forecast {}
  } else {
    nights[column - if column >= 7 { 7 } else { 1 }]
  }

  var night = Forecast { rate: like.rate, price: like.price, premium: like.premium }
  if guide is some(parent) {
    opening = parent.page.openings[column]
    night.rate = if opening == missing { missing } else { Rate.of(night.price) }
    night.follow(opening, parent.markup, shares_closures)
  }

  night
}

// Makes a page from its moves. It's given a range of columns, and leaves out other nights' changes.
pub type Player {
  page: Page,
  guide: Guide?,
  followed: Size = 0,  // how many of the parent's changes
  shares_closures: Bool,
  nights: Forecasts = [Forecast {}; row_stride],
  columns: Columns,
}

// From `start` up to `end`, which isn't included.
pub data Columns { start: Column, end: Int } where start < end <= page_nights

pub const all_columns = Columns { start: 0, end: page_nights }

// The parent's page has to have the changes in just these columns.
pub inline fn Player.new(
  number: PageNumber,
  columns: Columns,
  guide: Guide?,
  shares_closures: Bool,
) -> Player {
  Player { page: Page.new(number), guide, shares_closures, columns }
}

// Each column is opened in turn, before any move. Returns false if the action is impossible, which
// only one from a damaged archive is.
pub inline fn Player.open(edit self, column: Column, action: Action, ladder: Ladder) -> Bool {
  var night = forecast_opening(@nights, column, @guide, @shares_closures)
  if action is not :hold {
    rate = night.outcome(action, night.price, ladder) else return false
    night.correct(rate, action is :shift(_))
  }

  @nights[column] = night
  @page.openings[column] = night.rate
  true
}

// Moves are made in order of their cells. Returns false if the move is impossible.
pub inline fn Player.make(edit self, move: Move, ladder: Ladder) -> Bool {
  first = move.start % row_stride
  for column in max(first, @columns.start)..min(first + move.nights, @columns.end) {
    cell = move.start - first + column
    @follow_up_to(cell)
    edit night = @nights[column]
    (before, held) = (night.rate, night.price)
    if @guide is some(parent)
        and parent.page.changes.get(@followed) is some(change)
        and change.cell() == cell {
      night.follow(parent.page.rate_of(change), parent.markup, @shares_closures)
      @followed += 1
    }

    rate = night.outcome(move.action, held, ladder) else return false
    night.correct(rate, move.action is :shift(_))
    if rate != before { @page.push(cell, rate) }
  }

  true
}

inline fn Player.follow_up_to(edit self, end: Int) {
  parent = @guide else return
  var at = @followed
  while parent.page.changes.get(at) is some(change) and change.cell() < end {
    edit night = @nights[change.cell() % row_stride]
    before = night.rate
    night.follow(parent.page.rate_of(change), parent.markup, @shares_closures)
    if night.rate != before { @page.push(change.cell(), night.rate) }
    at += 1
  }

  @followed = at
}

pub inline fn Player.finish(take self) -> Page {
  @follow_up_to(Int.max_value())
  take @page
}

// Passes `visit` the moves that make the page, in order, and returns how its nights open.
pub inline fn tell(page: Page, ladder: Ladder, guide: Guide?, visit: fn(Move)) -> Openings {
  var nights = [Forecast {}; row_stride]
  openings = find_openings(page, ladder, guide, edit nights)
  parent_changes: [Change] = if guide is some(parent) { parent.page.changes } else { [] }

  var span = Span {}, at = 0, followed = 0
  while at < page.changes.size or followed < parent_changes.size {
    (own_cell, parent_cell) = (cell_or_end(page.changes, at), cell_or_end(parent_changes, followed))
    cell = min(own_cell, parent_cell)
    edit night = nights[cell % row_stride]
    var real = night.rate
    held = night.price
    if own_cell == cell {
      real = page.rate_of(page.changes[at])
      at += 1
    }

    if parent_cell == cell and guide is some(parent) {
      rate = parent.page.rate_of(parent_changes[followed])
      night.follow(rate, parent.markup, openings.shares_closures)
      followed += 1
    }

    if night.rate == real { continue }
    is_shift = guide is some(parent)
      and keeps_distance(night, real, cell % row_stride, page, parent, followed) == true
    ways = night.ways_to(real, held, is_shift, ladder)
    night.correct(real, is_shift)
    if not span.stretch(cell, ways) {
      if span.nights > 0 { visit(span.move()) }
      span = Span { start: cell, nights: 1, ways }
    }
  }

  if span.nights > 0 { visit(span.move()) }
  openings
}

inline fn cell_or_end(changes: [Change], at: Int) -> Int {
  if changes.get(at) is some(change) { change.cell() } else { Int.max_value() }
}

fn find_openings(page: Page, ladder: Ladder, guide: Guide?, edit nights: Forecasts) -> Openings {
  shares_closures = guide is some(parent) and closes_with(page, parent.page)
  count = 1 + (page.openings.find_last_where(rate => rate != missing) else -1)
  actions = List.filled_by(count, column => {
    var night = forecast_opening(nights, column, guide, shares_closures), action = Action.hold
    real = page.openings[column]
    if night.rate != real {
      // A price that opens away from its link is more often a season's supplement than an override.
      is_shift = guide is some(parent)
        and night.is_off_link(real)
        and keeps_distance(night, real, column, page, parent, 0) != false
      action = night.ways_to(real, none, is_shift, ladder).cheapest()
      night.correct(real, is_shift)
    }

    nights[column] = night
    action
  })

  Openings { actions, shares_closures }
}

// Returns whether the room goes off sale with its parent more often than not.
fn closes_with(page: Page, parent: Page) -> Bool {
  var lead = 0
  for column, opening in parent.openings {
    if opening == closed {
      lead += if page.openings[column] == closed { 1 } else { -1 }
    }
  }

  for change in parent.changes {
    rate = parent.rate_of(change)
    if rate.cents() is none {
      lead += if page.change_in(change.cell()) == rate { 1 } else { -1 }
    }
  }

  lead > 0
}

inline fn Forecast.is_off_link(self, real: Rate) -> Bool {
  real.cents() is some(cents)
    and @linked.cents() is some(linked)
    and cents != linked
    and cents != linked + @premium
}

// This many of the parent's changes are searched for a night's next one.
const foresight = 256

// Returns whether a price that's away from its link stays as far from it when the parent's next
// moves, or none if that isn't seen to. `followed` is how many of the parent's changes have gone
// by.
fn keeps_distance(
  night: Forecast,
  real: Rate,
  column: Int,
  page: Page,
  parent: Guide,
  followed: Size,
) -> Bool? {
  if not night.is_off_link(real) { return false }
  coming = parent.page.changes[followed..].first_items(foresight)
  moved = try coming.first_where(change => change.cell() % row_stride == column)
  linked = try parent.markup.apply(try parent.page.rate_of(moved).cents())
  distance = (try real.cents()) - (try night.linked.cents())
  page.change_in(moved.cell())?.cents() is some(cents) and cents == linked + distance
}

// The actions that would put a night right. There's a bit for each kind, and the cheapest to code
// are the lowest.
type Ways { kinds: u16 = 0, steps: Offset = 0, difference: Offset = 0, cents: Cents = 0 }

type Kind = close | drop | shift | reopen | rejoin | hold | climb | add | set

inline fn Kind.bit(self, is_set: Bool = true) -> u16 { u16(is_set) << Int(self) }

inline fn Forecast.ways_to(self, real: Rate, held: Cents?, is_shift: Bool, ladder: Ladder) -> Ways {
  cents = real.cents()
    else return Ways { kinds: Kind.close.bit(real == closed) | Kind.drop.bit(real == missing) }
  difference = cents - @price
  if is_shift { return Ways { kinds: Kind.shift.bit(), difference } }

  steps = ladder.steps(@price, cents)
  kinds = Kind.reopen.bit(difference == 0)
    | Kind.rejoin.bit(real == @linked)
    | Kind.hold.bit(held == cents)
    | Kind.climb.bit(steps is not none)
    | Kind.add.bit()
    | Kind.set.bit()
  Ways { kinds, steps: steps else 0, difference, cents }
}

inline fn Ways.cheapest(self) -> Action {
  match Kind.all[@kinds.trailing_zeros()] {
    :close => :close
    :drop => :drop
    :shift => :shift(@difference)
    :reopen => :reopen
    :rejoin => :rejoin
    :hold => :hold
    :climb => :climb(@steps)
    :add => :add(@difference)
    :set => :set(@cents)
  }
}

// A move that may yet get longer, with the actions that suit all of its nights so far.
type Span { start: Cell = 0, nights: u8 = 0, ways: Ways = Ways {} }

// Returns false unless the cell is the next one, and one of those actions suits it too.
inline fn Span.stretch(edit self, cell: Cell, ways: Ways) -> Bool {
  is_further = ways.difference != @ways.difference
  ruled_out = Kind.climb.bit(ways.steps != @ways.steps)
    | Kind.add.bit(is_further)
    | Kind.shift.bit(is_further)
    | Kind.set.bit(ways.cents != @ways.cents)
  kinds = @ways.kinds & ways.kinds & ~ruled_out
  if (cell != @start + @nights) | (kinds == 0) { return false }
  @ways.kinds = kinds
  @nights += 1
  true
}

inline fn Span.move(self) -> Move {
  Move { start: @start, nights: @nights, action: @ways.cheapest() }
}

// Range-codes one sheet of one room. It needs no other sheet, so one night can be pulled out alone.
//
//   for each day that could have a snapshot:  does it have one?
//   for each move in that snapshot:           is there another?
//                                             for each night until it starts:  does it start here?
//                                             its action
//                                             for each night until it ends:  does it go on?
//
// Each answer is a bit with odds of its own, which are chosen by what both sides know by then. So
// the odds and the forecast are part of the format, and changing either needs a new version of it.
import ./forecast { Action, Cue, Edge, Forecast, Move, Offset, Span }
import /src/history { Column, Leads, Row, RowNumber, Sheet, SheetNumber, lead_at, sheet_rows }
import /src/ladder { Ladder }
import /src/markup { Markup }
import ./range_coder { Decoder, Encoder, NumberOdds, Odds, even, unlikely }
import /src/rate { Cents }

// What all the sheets of a room have in common.
pub data Plan { leads: Leads, ladder: Ladder }

// For a linked room, its parent's sheet of the same nights.
pub data Guide { sheet: read Sheet, markup: Markup }

pub fn encode(sheet: Sheet, number: SheetNumber, plan: Plan, guide: Guide?) -> List<u8> {
  var encoder = Encoder.new(), model = Model {}, forecast = Forecast.new(plan.ladder)
  for row in 0..sheet_rows {
    window = window_of(number, row, plan.leads) else continue
    encoder.bit(edit model.has_row(sheet, row, guide), sheet.rows[row] is not none)
    real = sheet.rows[row] else continue
    forecast_row(edit forecast, row, window, guide)
    model.start_row(row)
    loop {
      next = forecast.next_move(real.value, model.done)
      encoder.bit(edit model.has_move(forecast), next is not none)
      move = next else break
      model.write_move(move, forecast, edit encoder)
      if not forecast.make(move) { panic("the forecast found an impossible move") }
    }
  }

  encoder.finish()
}

// Returns none if the bytes have an impossible move.
pub fn decode(bytes: [u8], number: SheetNumber, plan: Plan, guide: Guide?) -> Sheet? {
  claim never panics

  var decoder = Decoder.new(bytes), model = Model {}, forecast = Forecast.new(plan.ladder)
  var sheet = Sheet.new()
  for row in 0..sheet_rows {
    window = window_of(number, row, plan.leads) else continue
    if not decoder.bit(edit model.has_row(sheet, row, guide)) { continue }
    forecast_row(edit forecast, row, window, guide)
    model.start_row(row)
    while decoder.bit(edit model.has_move(forecast)) {
      if not forecast.make(try model.read_move(forecast, edit decoder)) { return none }
    }

    sheet.rows[row] = Box.of(forecast.row())
  }

  sheet
}

const empty_row: Row = [rate.missing; history.sheet_nights]

fn forecast_row(edit forecast: Forecast, row: RowNumber, window: Span, guide: Guide?) {
  forecast.next_snapshot(window)
  parent = guide else return
  if parent.sheet.rows[row] is some(rates) {
    forecast.follow(rates.value, parent.markup)
  } else {
    forecast.follow(empty_row, parent.markup)
  }
}

// Returns the columns that a row can have rates in, or none if there aren't any.
fn window_of(number: SheetNumber, row: RowNumber, leads: Leads) -> Span? {
  day = history.snapshot_at(number, row)
  first_night = history.night_at(number, 0)
  start = max(day + leads.nearest - first_night, 0)
  end = min(min(day + leads.furthest, history.last_day) + 1 - first_night, history.sheet_nights)
  if day >= history.first_day and start < end { Span { start, end } } else { none }
}

// The kinds of action, in the order that they're asked about.
type Kind = climb | close | reopen | set | add | rejoin | hold | drop

table kind_of(action: Action) -> Kind {
  :climb(_) => :climb
  :close    => :close
  :reopen   => :reopen
  :set(_)   => :set
  :add(_)   => :add
  :rejoin   => :rejoin
  :hold     => :hold
  :drop     => :drop
}

// Prices move more often as their night comes closer.
const horizon_count = 4

table horizon(lead: Int) -> Size {
  0..=6   => 0
  7..=27  => 1
  28..=90 => 2
  else    => 3
}

const cue_count = Cue.all.size
const kind_count = Kind.all.size

// The odds that have been learned in this sheet, and where its coding has got to.
type Model {
  row: RowNumber = 0,
  done: Edge = 0,  // where the row's last move ended, or 0 before its first
  last_action: Action = :reopen,

  row_odds: [[Odds; 2]; 2] = [[even; 2]; 2],
  move_odds: [[Odds; horizon_count]; 4] = [[even; horizon_count]; 4],
  open_start_odds: [[Odds; 7]; horizon_count] = [[unlikely; 7]; horizon_count],
  cued_start_odds: [Odds; cue_count] = [even; cue_count],
  span_odds: [[Odds; 7]; 4] = [[even; 7]; 4],
  cued_span_odds: [Odds; 2] = [even; 2],
  repeat_odds: [Odds; 2] = [even; 2],
  kind_odds: [[Odds; kind_count]; cue_count] = [[even; kind_count]; cue_count],
  on_ladder_odds: Odds = even,
  climb_steps: SignedOdds = SignedOdds {},
  set_steps: SignedOdds = SignedOdds {},
  whole_units: SignedOdds = SignedOdds {},
  hundredths: NumberOdds = NumberOdds.new(),
}

fn Model.start_row(edit self, row: RowNumber) {
  @row = row
  @done = 0
}

fn Model.has_row(self, sheet: Sheet, row: RowNumber, guide: Guide?) -> edit Odds {
  parent_has_row = guide is some(parent) and parent.sheet.rows[row] is not none
  @row_odds[Int(parent_has_row)][Int(row > 0 and sheet.rows[row - 1] is not none)]
}

fn Model.has_move(self, forecast: Forecast) -> edit Odds {
  from = max(@done, forecast.window.start)
  lead = lead_at(@row, 0) + from
  @move_odds[2 * Int(@done > 0) + Int(from < forecast.cues_end)][horizon(lead)]
}

fn Model.starts_at(self, column: Column, forecast: Forecast) -> edit Odds {
  cue = forecast.cue(column)
  if cue is not :open { return @cued_start_odds[Int(cue)] }
  @open_start_odds[horizon(lead_at(@row, column))][column % 7]
}

fn Model.goes_on_to(self, column: Column, start: Column, forecast: Forecast) -> edit Odds {
  is_alike = forecast.cue(column) == forecast.cue(start)
  if not is_alike or forecast.cue(start) is not :open { return @cued_span_odds[Int(is_alike)] }
  @span_odds[min(u64(column - start - 1).bit_width(), 3)][column % 7]
}

fn Model.write_move(edit self, move: Move, forecast: Forecast, edit encoder: Encoder) {
  start = move.span.start
  for column in max(@done, forecast.window.start)..=start {
    encoder.bit(edit @starts_at(column, forecast), column == start)
  }

  is_repeat = move.action == @last_action
  encoder.bit(edit @repeat_odds[Int(@done > 0)], is_repeat)
  if not is_repeat { @write_action(move.action, start, forecast, edit encoder) }
  for column in start + 1..min(move.span.end + 1, forecast.window.end) {
    encoder.bit(edit @goes_on_to(column, start, forecast), column < move.span.end)
  }

  @last_action = move.action
  @done = move.span.end
}

fn Model.read_move(edit self, forecast: Forecast, edit decoder: Decoder) -> Move? {
  limit = forecast.window.end
  var start = max(@done, forecast.window.start)
  while start < limit and not decoder.bit(edit @starts_at(start, forecast)) { start += 1 }
  if start >= limit { return none }

  if not decoder.bit(edit @repeat_odds[Int(@done > 0)]) {
    @last_action = try @read_action(start, forecast, edit decoder)
  }

  var end = start + 1
  while end < limit and decoder.bit(edit @goes_on_to(end, start, forecast)) { end += 1 }
  @done = end
  Move { span: Span { start, end }, action: @last_action }
}

fn Model.write_action(
  edit self,
  action: Action,
  start: Column,
  forecast: Forecast,
  edit encoder: Encoder,
) {
  kind = Int(kind_of(action))
  for asked in 0..=kind {
    encoder.bit(edit @kind_odds[Int(forecast.cue(start))][asked], asked == kind)
  }

  match action {
    :close | :drop | :reopen | :rejoin | :hold => {}
    :climb(steps) => @climb_steps.write(steps, edit encoder)
    :add(cents) => @write_cents(cents, edit encoder)
    :set(cents) => {
      on_ladder = forecast.ladder.steps(forecast.price(start), cents)
      encoder.bit(edit @on_ladder_odds, on_ladder is not none)
      if on_ladder is some(steps) {
        @set_steps.write(steps, edit encoder)
      } else {
        @write_cents(cents - forecast.price(start), edit encoder)
      }
    }
  }
}

fn Model.read_action(
  edit self,
  start: Column,
  forecast: Forecast,
  edit decoder: Decoder,
) -> Action? {
  edit odds = @kind_odds[Int(forecast.cue(start))]
  match try Kind.all.first_where(kind => decoder.bit(edit odds[Int(kind)])) {
    :close => Action.close
    :drop => Action.drop
    :reopen => Action.reopen
    :rejoin => Action.rejoin
    :hold => Action.hold
    :climb => Action.climb(try @climb_steps.read(edit decoder))
    :add => Action.add(try @read_cents(edit decoder))
    :set => Action.set(
      try if decoder.bit(edit @on_ladder_odds) {
        forecast.ladder.climb(forecast.price(start), try @set_steps.read(edit decoder))
      } else {
        Cents.of(forecast.price(start) + try @read_cents(edit decoder))
      }
    )
  }
}

// Most amounts are whole, so the hundredths have their own odds.
fn Model.write_cents(edit self, cents: Offset, edit encoder: Encoder) {
  @whole_units.write(cents.floor_div(100), edit encoder)
  encoder.number(edit @hundredths, cents.floor_mod(100))
}

fn Model.read_cents(edit self, edit decoder: Decoder) -> Offset? {
  units = try @whole_units.read(edit decoder)
  Offset.of(i128(units) * 100 + decoder.number(edit @hundredths))
}

type SignedOdds { is_negative: Odds = even, size: NumberOdds = NumberOdds.new() }

fn SignedOdds.write(edit self, number: Offset, edit encoder: Encoder) {
  encoder.number(edit @size, number.abs())
  if number != 0 { encoder.bit(edit @is_negative, number < 0) }
}

fn SignedOdds.read(edit self, edit decoder: Decoder) -> Offset? {
  size = try Offset.of(decoder.number(edit @size))
  if size != 0 and decoder.bit(edit @is_negative) { -size } else { size }
}

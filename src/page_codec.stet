// Range-codes one page of one room. It needs no other page, so one night can be pulled out alone.
//
//   a header:       does it share its parent's closures, do all its nights open, and as forecast?
//   for each night: the action that opens it, unless they all open as forecast
//   for each move:  the gap since the last one, its action, and how many nights it spans
//   a gap of 0
//
// Each part is a symbol, whose odds depend on its context. No context depends on a price, so
// reading the moves takes no forecast. The contexts, their usual odds and the forecast are all part
// of the format, and changing any needs a new version of it.
import ./history { max_lead }
import ./ladder { Ladder }
import ./moves { Action, Columns, Guide, Move, Offset, Openings, Player }
import ./page { Cell, Page, PageNumber, page_nights, page_rows, row_stride }
import ./rate { Cents }
import ./symbol_coder { Decoder, Encoder, Level, Odds, Symbol, Width, symbol_count }

pub type Levels = [Level; symbol_count]

// A room's record only lists its own odds for a context if those save more than they cost.
pub table Context | usual: Str {
  header          | "f8b7c7a700000000"
  after_forecast  | "7885566488876f65"
  after_surprise  | "aaa8889799a89fc8"
  far_gap         | "b99aabcdeffedb80"
  middle_gap      | "a99aabcdeffdb800"
  near_gap        | "c9aabcdeffeb8000"
  last_gap        | "fabcdeffec800000"
  action          | "effcca9ab9fddda8"
  next_action     | "deebba9aa9cccdf8"
  price_span      | "fdcbaaa877777877"
  other_span      | "fdcba9a877777877"
  units           | "899bdefedb964334"
  hundredths      | "f55678bb00000000"
  rungs           | "cdeffedca8643332"
  level           | "b5566789cfeb9868"
}

pub const context_count = Context.all.size

pub fn usual_levels(context: Context) -> Levels {
  var levels = [Level(0); symbol_count]
  for symbol, digit in context.usual.bytes {
    levels[symbol] = u8(digit.to_digit(16) else panic("they're in hex"))
  }

  levels
}

// There's one for each context, and a last for plain bits, in which every symbol is as likely.
pub type Model = [Odds; context_count + 1]

const plain = context_count

pub const usual_model = make_usual_model()

fn make_usual_model() -> Model {
  var model = [Odds.of([0; symbol_count]); context_count + 1]
  for context in Context.all { model[Int(context)] = Odds.of(usual_levels(context)) }
  model
}

// The symbols for actions.
type Code =
  | add_whole
  | up
  | down
  | two_up
  | two_down
  | climb
  | add
  | set_rung
  | set
  | shift
  | close
  | reopen
  | rejoin
  | hold
  | repeat
  | drop

// The bits of a header.
const shares_closures = 1
const opens_in_part = 2
const opens_by_actions = 4

// A gap counts places, which are the cells whose nights haven't gone by. Each of a page's last rows
// has one fewer than the row before.
const full_rows = max_lead + 1
const full_places = full_rows * page_nights

const last_cells: List<u16> = List
  .filled_by((page_nights - 1) * row_stride, i => u16(full_rows * row_stride + i))
  .filter(cell => cell % row_stride < page_nights and page.lead_at(cell) >= 0)

inline fn place_of(cell: Cell) -> Int {
  row = cell / row_stride
  gone = max(row - max_lead, 0)
  row * page_nights + cell % row_stride - gone * (gone + 1) / 2
}

inline fn cell_of(place: Size) -> Cell? {
  if place < full_places {
    return place + place / page_nights * (row_stride - page_nights)
  }

  Int(try last_cells.get(place - full_places))
}

// Prices move more often as their night comes closer.
inline fn gap_context(place: Int) -> Int {
  Int(Context.far_gap)
    + Int(place >= full_places - 120 * page_nights)
    + Int(place >= full_places - 40 * page_nights)
    + Int(place >= full_places - 4 * page_nights)
}

// A span is often cut in two by a night that does something else.
const close_by = 3

inline fn action_context(gap: Int) -> Int { Int(Context.action) + Int(gap <= close_by) }

inline fn span_context(action: Action) -> Int {
  Int(Context.price_span) + Int(action is not (:add(_) | :climb(_)))
}

// A context, a symbol, a width and that many plain bits. A page's tokens are all found before any
// is coded, since the odds come from counting them.
pub type Token { packed: u32 }

inline fn Token.of(context: Int, symbol: Symbol, width: Width, bits: Int) -> Token {
  Token { packed: u32(bits << 16 | width << 8 | context << 4 | symbol) }
}

pub type Counts = [[Int; symbol_count]; context_count + 1]

pub fn count(tokens: [Token], edit counts: Counts) {
  for token in tokens { counts[token.packed >> 4 & 15][token.packed & 15] += 1 }
}

pub simd fn encode(tokens: [Token], model: Model) -> List<u8> {
  var encoder = Encoder.new(tokens.size)
  for Token { packed } in tokens {
    encoder.put(model[packed >> 4 & 15], packed & 15, packed >> 8 & 31, u16(packed >> 16))
  }

  encoder.finish()
}

pub simd fn tokens_of(page: Page, ladder: Ladder, guide: Guide?) -> List<Token> {
  var tokens = List<Token>(), done = 0, last = Action.hold
  openings = moves.tell(page, ladder, guide, move => {
    gap = place_of(move.start) + 1 - done
    put_number(edit tokens, gap_context(done), gap)
    is_repeat = move.action == last
      and (if last is :add(_) | :climb(_) {
        gap <= close_by and move.nights > 1
      } else {
        last is :set(_) | :shift(_)
      })

    put_action(edit tokens, action_context(gap), move.action, is_repeat, ladder)
    put_span(edit tokens, span_context(move.action), move.nights)
    done += gap - 1 + move.nights
    last = move.action
  })

  put_number(edit tokens, gap_context(done), 0)
  var all = opening_tokens(openings, ladder)
  all.extend(tokens)
  all
}

fn opening_tokens(openings: Openings, ladder: Ladder) -> List<Token> {
  is_short = openings.actions.size < page_nights
  has_actions = openings.actions.any(action => action is not :hold)
  header = Int(openings.shares_closures) * shares_closures
    + Int(is_short) * opens_in_part
    + Int(has_actions) * opens_by_actions
  var tokens: List<Token> = [
    Token.of(
      Int(Context.header),
      header,
      header_width(header),
      Int(is_short) * openings.actions.size,
    ),
  ]

  if not has_actions { return tokens }
  var context = Context.after_surprise, last = Action.hold
  for action in openings.actions {
    put_action(edit tokens, Int(context), action, action == last and action is not :hold, ladder)
    if action is not :hold { last = action }
    context = if action is :hold { :after_forecast } else { :after_surprise }
  }

  tokens
}

inline fn header_width(header: Symbol) -> Width {
  if header & opens_in_part != 0 { 5 } else { 0 }
}

// The parent's page has to have been decoded for the same columns. Returns none if the bytes have
// an impossible move.
pub simd fn decode(
  bytes: [u8],
  number: PageNumber,
  columns: Columns,
  model: Model,
  ladder: Ladder,
  guide: Guide?,
) -> Page? {
  claim never panics
  claim if result is some(decoded) { decoded.number == number }

  var decoder = Decoder.new(bytes)
  header = decoder.symbol(model[Int(Context.header)])
  opening_count = if header & opens_in_part != 0 {
    decoder.bits(header_width(header))
  } else {
    page_nights
  }

  if opening_count > page_nights { return none }

  var player = Player.new(number, columns, guide, header & shares_closures != 0)
  var context = Context.after_surprise, last = Action.hold
  for column in 0..opening_count {
    var action = Action.hold
    if header & opens_by_actions != 0 {
      action = try get_action(edit decoder, model, Int(context), last, ladder)
      if action is not :hold { last = action }
      context = if action is :hold { :after_forecast } else { :after_surprise }
    }

    if not player.open(column, action, ladder) { return none }
  }

  var done: Size = 0
  last = :hold
  loop {
    decreases full_places + last_cells.size + page_nights - done

    width = decoder.symbol(model[gap_context(done)])
    if width == 0 {
      return player.finish() catch _ { return none }
    }

    gap = (1 << (width - 1)) + decoder.bits(width - 1)
    start = try cell_of(done + gap - 1)
    last = try get_action(edit decoder, model, action_context(gap), last, ladder)
    nights = get_span(edit decoder, model[span_context(last)])
    if start % row_stride + nights > page_nights { return none }
    move = Move { start, nights: u8(nights), action: last }
    if not (player.make(move, ladder) catch _ { false }) { return none }
    done += gap - 1 + nights
  }
}

inline fn put_action(
  edit tokens: List<Token>,
  context: Int,
  action: Action,
  is_repeat: Bool,
  ladder: Ladder,
) {
  code = if is_repeat { Code.repeat } else { code_for(action, ladder) }
  tokens.push(Token.of(context, Int(code), 0, 0))
  match action {
    :add(cents) if code is :add_whole => put_signed(edit tokens, :units, cents / 100)
    :add(cents) | :shift(cents) if not is_repeat => {
      put_signed(edit tokens, :units, cents.floor_div(100))
      put_number(edit tokens, Int(Context.hundredths), cents.floor_mod(100))
    }
    :climb(steps) if code is :climb => put_signed(edit tokens, :rungs, steps)
    :set(cents) if not is_repeat => if ladder.place_of(cents) is some(place) {
      put_number(edit tokens, Int(Context.rungs), place)
    } else {
      put_number(edit tokens, Int(Context.level), cents / 100)
      put_number(edit tokens, Int(Context.hundredths), cents % 100)
    }
    else => {}
  }
}

inline fn code_for(action: Action, ladder: Ladder) -> Code {
  match action {
    :add(cents) => if cents % 100 == 0 { :add_whole } else { :add }
    :climb(steps) => if -2 <= steps <= 2 { short_climbs[steps + 2] } else { :climb }
    :set(cents) => if ladder.place_of(cents) is none { :set } else { :set_rung }
    :shift(_) => :shift
    :close => :close
    :reopen => :reopen
    :rejoin => :rejoin
    :hold => :hold
    :drop => :drop
  }
}

const short_climbs: [Code; 5] = [:two_down, :down, :climb, :up, :two_up]

inline fn get_action(
  edit decoder: Decoder,
  model: Model,
  context: Int,
  last: Action,
  ladder: Ladder,
) -> Action? {
  match Code.all[decoder.symbol(model[context])] {
    :add_whole => Action.add(try Offset.of(100 * get_signed(edit decoder, model, :units)))
    :up => Action.climb(1)
    :down => Action.climb(-1)
    :two_up => Action.climb(2)
    :two_down => Action.climb(-2)
    :climb => Action.climb(get_signed(edit decoder, model, :rungs))
    :add => Action.add(try get_difference(edit decoder, model))
    :shift => Action.shift(try get_difference(edit decoder, model))
    :set_rung => Action.set(try ladder.rungs.get(get_number(edit decoder, model, :rungs)))
    :set => {
      units = get_number(edit decoder, model, :level)
      Action.set(try Cents.of(100 * units + get_number(edit decoder, model, :hundredths)))
    }
    :close => Action.close
    :reopen => Action.reopen
    :rejoin => Action.rejoin
    :hold => Action.hold
    :drop => Action.drop
    :repeat => last
  }
}

inline fn get_difference(edit decoder: Decoder, model: Model) -> Offset? {
  units = get_signed(edit decoder, model, :units)
  Offset.of(100 * units + get_number(edit decoder, model, :hundredths))
}

// A span of up to 15 nights has a symbol of its own, and a longer one has 4 bits more.
inline fn put_span(edit tokens: List<Token>, context: Int, nights: Int) {
  symbol = min(nights - 1, 15)
  tokens.push(Token.of(context, symbol, span_width(symbol), nights - 1 - symbol))
}

inline fn get_span(edit decoder: Decoder, odds: Odds) -> Int {
  claim 1 <= result < 32

  symbol = decoder.symbol(odds)
  if symbol < 15 { 1 + symbol } else { 1 + symbol + decoder.bits(span_width(symbol)) }
}

inline fn span_width(symbol: Symbol) -> Width {
  if symbol == 15 { 4 } else { 0 }
}

// A number's symbol is how many bits it has, and those below the top one are plain. If it has 15 or
// more, there are 14 of them, and the rest follow 3 at a time, with a fourth that says if there's
// more.
const max_digits = 13
const max_number_bits = 14 + 3 * max_digits
type Number = Int where 0 <= it < 1 << max_number_bits

inline fn number_width(symbol: Symbol) -> Width { max(symbol - 1, 0) }

inline fn put_number(edit tokens: List<Token>, context: Int, number: Number) {
  symbol = min(u64(number).bit_width(), 15)
  width = number_width(symbol)
  tokens.push(Token.of(context, symbol, width, number & ((1 << width) - 1)))
  if symbol < 15 { return }
  var rest = number >> 14
  while rest > 0 {
    tokens.push(Token.of(plain, rest % 8 + 8 * Int(rest >= 8), 0, 0))
    rest /= 8
  }
}

inline fn get_number(edit decoder: Decoder, model: Model, context: Context) -> Number {
  symbol = decoder.symbol(model[Int(context)])
  low_bits = decoder.bits(number_width(symbol))
  if symbol < 15 { return ((1 << symbol) >> 1) + low_bits }
  var number = low_bits
  for place in 0..max_digits {
    invariant 0 <= number < 1 << (14 + 3 * place)

    digit = decoder.symbol(model[plain])
    number += (digit % 8) << (14 + 3 * place)
    prove number < 1 << max_number_bits by { cases place }
    if digit < 8 { break }
  }

  number
}

inline fn put_signed(edit tokens: List<Token>, context: Context, number: Int) {
  put_number(edit tokens, Int(context), 2 * number.abs() + Int(number < 0))
}

inline fn get_signed(edit decoder: Decoder, model: Model, context: Context) -> Int {
  number = get_number(edit decoder, model, context)
  number / 2 * (1 - 2 * (number % 2))
}

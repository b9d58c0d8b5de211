// A range coder for symbols from 0 to 15, whose odds are fixed beforehand.
//
// The coded bytes are a fraction between 0 and 1. Each symbol narrows the range that the fraction
// lies in, by that symbol's odds. It may come with up to 16 plain bits, which are packed from the
// last byte backward, so that reading them doesn't hold up the next symbol. There are taken to be
// zeros beyond both ends, and so any bytes at all can be decoded.

pub const symbol_count = 16
pub type Symbol = Int where 0 <= it < symbol_count

// Each level is about 1.74 times as likely as the one below.
pub type Level = u8 where it < 16
const weights = [1, 2, 3, 5, 9, 16, 28, 49, 84, 147, 256, 446, 776, 1351, 2353, 4096]

const odds_bits = 15
const certain = 1 << odds_bits

// Each symbol has a share of the numbers below `certain`.
pub type Odds {
  starts: [u16; symbol_count],
  shares: [Share; symbol_count],
  usual: Symbol? = none,  // one that's so likely that the decoder tries it first

  // For each stretch of the numbers, the symbol that has its first.
  firsts: [SmallSymbol; stretch_count + 1] = [symbol_count - 1; stretch_count + 1],
}
  claim @starts[0] == 0

type Share = u16 where 0 < it <= certain
type SmallSymbol = u8 where it < symbol_count

const stretch_count = 128
const stretch_size = certain / stretch_count

pub fn Odds.of(levels: [Level; symbol_count]) -> Odds {
  var total = 0
  for level in levels { total += weights[level] }
  scale = ((certain - symbol_count) << 16) / total
  var odds = Odds { starts: [0; symbol_count], shares: [1; symbol_count] }
  var below = 0, start = 0
  for symbol, level in levels {
    below += weights[level]
    end = ((below * scale) >> 16) + symbol + 1  // Each gets at least one number.
    odds.starts[symbol] = u16(start)
    odds.shares[symbol] = u16(end - start)
    odds.firsts[start.ceil_div(stretch_size)..end.ceil_div(stretch_size)].fill(u8(symbol))
    if end - start > certain / 8 * 7 { odds.usual = symbol }
    start = end
  }

  odds
}

// Returns the levels that suit symbols that came up that many times.
pub fn levels_for(counts: [Int; symbol_count]) -> [Level; symbol_count] {
  // A symbol that hasn't come up yet still may, which is likelier the fewer there have been.
  most = max(counts.max() else 0, 1)
  top = min(4 * most, weights[15])
  var levels = [Level(0); symbol_count]
  for symbol, count in counts {
    weight = F64(count) * F64(top) / F64(most)
    while levels[symbol] < 15 and weight > 1.32 * F64(weights[levels[symbol]]) {
      levels[symbol] += 1
    }
  }

  levels
}

// Returns how many bits the symbols would take.
pub fn Odds.cost(self, counts: [Int; symbol_count]) -> F64 {
  var bits = 0.0
  for symbol, count in counts {
    bits += F64(count) * (F64(odds_bits) - F64(@shares[symbol]).log2())
  }

  bits
}

pub type Width = Int where 0 <= it <= 16

const range_bits = 56
const full_range = 1 << range_bits
const least_range = 1 << (range_bits - 8)
type Range = Int where least_range <= it < full_range

// Returns how many bits have to be shifted out, in whole bytes, to make a Range of this again.
inline fn shortfall(range: Int) -> Int {
  require 1 << 32 <= range < full_range

  8 * (Int(range < least_range) + Int(range < least_range >> 8))
}

pub type Encoder {
  out: List<u8>,  // 0, and then the fraction so far, up to `size`
  size: Size = 1,
  low: Int = 0,
  range: Range = full_range - 1,

  plain: List<u8>,  // the plain bits, from the first byte forward
  plain_count: Size = 0,
  unfinished: u64 = 0,  // those in the last byte
}

pub inline fn Encoder.new(most_symbols: Size) -> Encoder {
  room = 2 * most_symbols + 16
  Encoder { out: List.filled(room, u8(0)), plain: List.filled(room, u8(0)) }
}

pub inline fn Encoder.put(edit self, odds: Odds, symbol: Symbol, width: Width, bits: u16) {
  unit = @range >> odds_bits
  range = unit * odds.shares[symbol]
  @shift_out(@low + unit * odds.starts[symbol], shortfall(range))
  @range = range << shortfall(range)

  word = @unfinished | u64(bits) << (@plain_count % 8)
  @plain.store_le64(@plain_count / 8, word)
  @unfinished = word >> ((@plain_count % 8 + width) & 56)
  @plain_count += width
}

inline fn Encoder.shift_out(edit self, low: Int, shift: Int) {
  var carry = low >> range_bits, at = @size
  loop {
    at -= 1
    sum = Int(@out[at]) + carry
    @out[at] = u8.wrap(sum)
    carry = sum >> 8
    if carry == 0 { break }
  }

  top = u64(low) <<% 8
  @out.store_be64(@size, top)
  @size += shift / 8
  @low = Int((top <<% shift) >> 8)
}

pub inline fn Encoder.finish(take self) -> List<u8> {
  var plain = @plain.take()
  plain.truncate(@plain_count.ceil_div(8))
  plain.reverse()

  // The plain bits are read as more of the fraction. Whatever they are, one byte before them is
  // enough to bring it into the range, and none may be.
  tail = Int(word_at(plain, 0) >> 8)
  without = (@low - tail + full_range).round_up(full_range) - full_range
  if without + tail < @low + @range {
    @shift_out(without, 0)
  } else {
    @shift_out((@low - (tail >> 8) + least_range).round_up(least_range) - least_range, 8)
  }

  concat([@out[1..@size], plain])
}

// `offset` is how far the fraction is above the bottom of the range.
pub type Decoder { bytes: [u8], at: Size, offset: Int, range: Range, plain_count: PlainCount }
  where 0 <= offset < range

type PlainCount = Int where 0 <= it <= 8 << 56

pub inline fn Decoder.new(bytes: [u8]) -> Decoder {
  offset = min(Int(word_at(bytes, 0) >> 8), full_range - 2)
  Decoder { bytes, at: 7, offset, range: full_range - 1, plain_count: 0 }
}

// Returns the eight bytes from `at` on, which may be beyond either end.
inline fn word_at(bytes: [u8], at: Int) -> u64 {
  if 0 <= at <= bytes.size - 8 { bytes.load_be64(at) } else { word_at_end(bytes, at) }
}

fn word_at_end(bytes: [u8], at: Int) -> u64 {
  if at <= -8 or at >= bytes.size { return 0 }
  from = max(at, 0)
  bytes[from..].first_items(8).load_le64_padded().swap_bytes() >> (8 * (from - at))
}

pub inline fn Decoder.symbol(edit self, odds: Odds) -> Symbol {
  claim never panics

  unit = @range >> odds_bits
  symbol = find_symbol(odds, @offset, unit)
  range = unit * odds.shares[symbol]

  // Rounding leaves a sliver of the range that stands for nothing. Only forged bytes are in it.
  offset = min(@offset - unit * odds.starts[symbol], range - 1)
  shift = shortfall(range)
  prove offset * (1 << shift) < full_range
  self = Decoder {
    ..self,
    at: min(@at + shift / 8, @bytes.size),
    offset: (offset << shift) + (Int(word_at(@bytes, @at) >> 48) >> (16 - shift)),
    range: range << shift,
  }

  symbol
}

// Returns the plain bits that came with the last symbol.
pub inline fn Decoder.bits(edit self, width: Width) -> Int {
  claim 0 <= result < 1 << width

  word = word_at(@bytes, @bytes.size - 8 - @plain_count / 8) >> (@plain_count % 8)
  @plain_count = min(@plain_count + width, 8 * @bytes.size)
  Int(word & ((u64(1) << width) - 1))
}

inline fn find_symbol(odds: Odds, offset: Int, unit: Int) -> Symbol {
  require least_range >> odds_bits <= unit < full_range >> odds_bits
  require 0 <= offset < (unit + 1) * certain
  claim unit * odds.starts[result] <= offset
  claim never panics

  if odds.usual is some(usual)
      and is_below(offset - unit * odds.starts[usual], unit * odds.shares[usual]) {
    return usual
  }

  point = Int(u64(offset) / u64(unit))
  first = Int(odds.firsts[point / stretch_size])
  if is_below(point - odds.starts[first], odds.shares[first]) { first } else { search(odds, point) }
}

// This takes one comparison, since a negative number wraps to a huge one.
inline fn is_below(number: Int, end: Int) -> Bool {
  require end >= 0
  claim result == (0 <= number < end)

  u64.wrap(number) < u64(end)
}

fn search(odds: Odds, point: Int) -> Symbol {
  require point >= 0
  claim odds.starts[result] <= point

  odds.starts.find_last_where(start => start <= point) else 0
}

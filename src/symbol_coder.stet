// A range coder for symbols from 0 to 15, whose odds are fixed beforehand.
//
// The coded bytes are a fraction between 0 and 1. Each symbol narrows the range that the fraction
// lies in, by that symbol's odds, and up to 16 plain bits that come with it narrow it further.
// Zeros at the end are left out, and so any bytes at all can be decoded.
import masks

pub const symbol_count = 16
pub type Symbol = Int where 0 <= it < symbol_count

// Each level is about 1.74 times as likely as the one below.
pub type Level = u8 where it < 16
const weights = [1, 2, 3, 5, 9, 16, 28, 49, 84, 147, 256, 446, 776, 1351, 2353, 4096]

const odds_bits = 15
const certain = 1 << odds_bits

// Each symbol has a share of the numbers below `certain`.
pub type Odds {
  starts: [u16; symbol_count],
  shares: [Share; symbol_count],
  usual: Symbol? = none,  // one that's so likely that the decoder tries it first
}

type Share = u16 where 0 < it <= certain

pub fn Odds.of(levels: [Level; symbol_count]) -> Odds {
  var total = 0
  for level in levels { total += weights[level] }
  scale = ((certain - symbol_count) << 16) / total
  var odds = Odds { starts: [0; symbol_count], shares: [1; symbol_count] }
  var below = 0, start = 0
  for symbol, level in levels {
    below += weights[level]
    end = ((below * scale) >> 16) + symbol + 1  // Each gets at least one number.
    odds.starts[symbol] = u16(start)
    odds.shares[symbol] = u16(end - start)
    if end - start > certain / 8 * 7 { odds.usual = symbol }
    start = end
  }

  odds
}

// Returns the levels that suit symbols that came up that many times.
pub fn levels_for(counts: [Int; symbol_count]) -> [Level; symbol_count] {
  // A symbol that hasn't come up yet still may, which is likelier the fewer there have been.
  most = max(counts.max() else 0, 1)
  top = min(4 * most, weights[15])
  var levels = [Level(0); symbol_count]
  for symbol, count in counts {
    weight = F64(count) * F64(top) / F64(most)
    while levels[symbol] < 15 and weight > 1.32 * F64(weights[levels[symbol]]) {
      levels[symbol] += 1
    }
  }

  levels
}

// Returns how many bits the symbols would take.
pub fn Odds.cost(self, counts: [Int; symbol_count]) -> F64 {
  var bits = 0.0
  for symbol, count in counts {
    bits += F64(count) * (F64(odds_bits) - F64(@shares[symbol]).log2())
  }

  bits
}

pub type Width = Int where 0 <= it <= 16

const range_bits = 56
const full_range = 1 << range_bits
const least_range = 1 << (range_bits - 8)
type Range = Int where least_range <= it < full_range

// Returns how many bits have to be shifted out, in whole bytes, to make a Range of this again.
inline fn shortfall(range: Int) -> Int {
  require 1 << 16 <= range < full_range

  (u64(range).leading_zeros() - (64 - range_bits)) & 56
}

// `out` has 0 and then the bytes so far, up to `size`, and room for eight more.
pub type Encoder { out: List<u8>, size: Size = 1, low: Int = 0, range: Range = full_range - 1 }

pub fn Encoder.new(most_symbols: Size) -> Encoder {
  Encoder { out: List.filled(4 * most_symbols + 10, u8(0)) }
}

pub inline fn Encoder.put(edit self, odds: Odds, symbol: Symbol, width: Width, bits: Int) {
  unit = @range >> odds_bits
  range = (unit * odds.shares[symbol]) >> width
  @shift_out(@low + unit * odds.starts[symbol] + range * bits, shortfall(range))
  @range = range << shortfall(range)
}

inline fn Encoder.shift_out(edit self, low: Int, shift: Int) {
  var carry = low >> range_bits, at = @size
  loop {
    at -= 1
    sum = Int(@out[at]) + carry
    @out[at] = u8.wrap(sum)
    carry = sum >> 8
    if carry == 0 { break }
  }

  top = u64(low) <<% 8
  @out.store_be64(@size, top)
  @size += shift / 8
  @low = Int((top <<% shift) >> 8)
}

pub fn Encoder.finish(take self) -> List<u8> {
  // Some multiple of least_range is in the range, so one more byte is enough.
  whole = @low.round_up(full_range)
  @shift_out(if whole < @low + @range { whole } else { @low.round_up(least_range) }, 8)
  while @size > 1 and @out[@size - 1] == 0 { @size -= 1 }
  copy @out[1..@size]
}

// `offset` is how far the fraction is above the bottom of the range. `at` may be past the end.
pub type Decoder { bytes: [u8], at: Size, offset: Int, range: Range } where 0 <= offset < range

pub inline fn Decoder.new(bytes: [u8]) -> Decoder {
  offset = min(Int(word_at(bytes, 0) >> 8), full_range - 2)
  Decoder { bytes, at: min(7, bytes.size), offset, range: full_range - 1 }
}

inline fn word_at(bytes: [u8], at: Size) -> u64 {
  if at + 8 <= bytes.size {
    bytes.load_be64(at)
  } else {
    bytes[at..].load_le64_padded().swap_bytes()
  }
}

// Returns the next symbol and its plain bits. `width` says how many of those a symbol has.
pub inline fn Decoder.get(edit self, odds: Odds, width: fn(Symbol) -> Width) -> (Symbol, Int) {
  unit = @range >> odds_bits
  symbol = find_symbol(odds, @offset, unit)
  var offset = @offset - unit * odds.starts[symbol], range = unit * odds.shares[symbol], bits = 0
  count = width(symbol)
  if count > 0 {
    range >>= count
    bits = min(Int(u64(offset) / u64(range)), (1 << count) - 1)
    offset -= bits * range
  }

  // Rounding leaves a sliver of the range that stands for nothing. Only forged bytes are in it.
  offset = min(offset, range - 1)
  shift = shortfall(range)
  self = Decoder {
    bytes: @bytes,
    at: min(@at + shift / 8, @bytes.size),
    offset: (offset << shift) + Int((word_at(@bytes, @at) >> 1) >> (63 - shift)),
    range: range << shift,
  }

  (symbol, bits)
}

inline fn find_symbol(odds: Odds, offset: Int, unit: Int) -> Symbol {
  if odds.usual is some(usual)
      and u64.wrap(offset - unit * odds.starts[usual]) < u64(unit * odds.shares[usual]) {
    return usual
  }

  point = u16(u64(offset) / u64(unit))
  masks.bitmask_x16(k => odds.starts[k] <= point).count_ones() - 1
}

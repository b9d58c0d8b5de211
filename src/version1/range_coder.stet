// An adaptive binary range coder.
//
// The coded bytes are a fraction between 0 and 1. Each bit narrows the range that the fraction lies
// in, by that bit's odds, so a likely bit costs a small part of a byte. Zeros at the end are left
// out, and so any bytes at all can be decoded.

const full_range = 1 << 48
const least_range = 1 << 40  // Below this, the top byte is shifted out.
const odds_bits = 22
const certain = 1 << odds_bits
const memory = 250  // Roughly how many of the latest bits the odds depend on.

type Chance = i32 where 0 < it < certain
type Range = Int where least_range <= it <= full_range

// How likely a bit is to be set, going by the bits that were coded with it before.
pub type Odds { of_set: Chance, seen: u8 }

pub const even = Odds { of_set: certain / 2, seen: 0 }

// For a bit that's seldom set, this saves most of the cost of learning so.
pub const unlikely = Odds { of_set: certain / 24, seen: 4 }

// With these weights, the odds are the average of the bits so far.
const weights: List<u16> = List.filled_by(256, seen => u16((1 << 16) / (seen + 2)))

inline fn Odds.learn(edit self, bit: Bool) {
  weight = Int(weights[@seen])
  chance = Int(@of_set)
  @of_set = i32(
    if bit {
      chance + (((certain - 1 - chance) * weight) >> 16)
    } else {
      chance - (((chance - 1) * weight) >> 16)
    }
  )

  if @seen < memory { @seen += 1 }
}

// Returns how much of the range stands for a set bit.
inline fn Odds.share(self, range: Range) -> Int {
  // Both values of the bit can always be coded.
  claim 0 < result < range

  (range >> odds_bits) * @of_set
}

pub type Encoder { out: List<u8> = [], low: Int = 0, range: Range = full_range }

pub fn Encoder.new() -> Encoder { Encoder {} }

pub inline fn Encoder.bit(edit self, edit odds: Odds, bit: Bool) {
  share = odds.share(@range)
  odds.learn(bit)
  if not bit { @low += share }
  var range = if bit { share } else { @range - share }
  while range < least_range {
    @shift_out()
    range <<= 8
  }

  @range = range
}

fn Encoder.shift_out(edit self) {
  if @low >= full_range {
    // The fraction is below 1, so a carry stops at the first byte or before it.
    for at in reverse 0..@out.size {
      @out[at] = @out[at] +% 1
      if @out[at] != 0 { break }
    }
  }

  @out.push(u8.wrap(@low / least_range))
  @low = @low % least_range * 256
}

pub fn Encoder.finish(take self) -> List<u8> {
  // Some multiple of least_range is in the range, so one more byte is enough.
  @low = @low.round_up(least_range)
  @shift_out()
  while @out.last() == 0 { _ = @out.pop() }
  take @out
}

// `offset` is how far the fraction is above the bottom of the range.
pub type Decoder { rest: [u8], offset: Int, range: Range } where 0 <= offset < range

pub fn Decoder.new(bytes: [u8]) -> Decoder {
  var first = [u8(0); 8]
  size = min(bytes.size, 6)
  first[..size].copy_from(bytes[..size])
  Decoder { rest: bytes[size..], offset: Int(first.load_be64(0) >> 16), range: full_range }
}

pub inline fn Decoder.bit(edit self, edit odds: Odds) -> Bool {
  share = odds.share(@range)
  bit = @offset < share
  odds.learn(bit)
  var offset = if bit { @offset } else { @offset - share }
  var range = if bit { share } else { @range - share }
  var rest = @rest
  while range < least_range {
    offset *= 256
    range *= 256
    if rest.first() is some(byte) {
      offset += byte
      rest = rest[1..]
    }
  }

  self = Decoder { rest, offset, range }
  bit
}

const max_width = 58
const learned_bits = 3

pub type Number = Int where 0 <= it < 1 << max_width

// The odds for one kind of number. A number is coded as its width in unary, and then its bits below
// the top one. Only the first few of those are worth learning.
pub type NumberOdds {
  is_wider: [Odds; max_width] = [even; max_width],
  leading: [[Odds; 1 << learned_bits]; max_width + 1] = [[even; 1 << learned_bits]; max_width + 1],
}

pub fn NumberOdds.new() -> NumberOdds { NumberOdds {} }

pub fn Encoder.number(edit self, edit odds: NumberOdds, number: Number) {
  width = u64(number).bit_width()
  for shorter in 0..min(width + 1, max_width) { @bit(edit odds.is_wider[shorter], shorter < width) }
  for place in reverse 0..width - 1 {
    above = number >> (place + 1)
    bit = (number >> place) & 1 == 1
    var unlearned = even
    if above < 1 << learned_bits {
      @bit(edit odds.leading[width][above], bit)
    } else {
      @bit(edit unlearned, bit)
    }
  }
}

pub fn Decoder.number(edit self, edit odds: NumberOdds) -> Number {
  var width = 0
  while width < max_width and @bit(edit odds.is_wider[width]) { width += 1 }
  var number = min(width, 1)
  for known in 1..width {
    invariant 0 <= number < 1 << known

    var unlearned = even
    bit = if number < 1 << learned_bits {
      @bit(edit odds.leading[width][number])
    } else {
      @bit(edit unlearned)
    }

    number = number * 2 + Int(bit)
  }

  number
}

// Spells and reads rates as rate.stet does, but a word of eight bytes at a time. It's proved to.
part proofs/rate_words

import ./rate { Cents, Rate, missing, spelling }

// The four digits of each number below 10,000, as a little-endian word.
const digit_groups: List<u32> =
  List.filled_by(10_000, number => number.zero_pad(4).bytes.load_le32(0))

inline fn digit_group(number: Int) -> u64 {
  require 0 <= number < 10_000
  claim bytes_of(result) == four_digits(number) + [0, 0, 0, 0]

  proof table_is_right(number)
  u64(digit_groups[number])
}

// Writes what Rate.write would and a line feed, and returns how many bytes that is. It may write
// past them.
pub inline fn put_line_end(price: Rate, edit out: [u8]) -> Size {
  require out.size >= 24
  proved require price != missing
  claim result <= 24 and out[..result] == price.spelled() + ['\n']

  if price.cents() is some(cents) and cents < 1_000_000 {
    size = put_without_zeros(last_digits(cents), 3, 8, edit out)
    proof trimmed_four(cents / 100, 8 - size)
    return size
  }

  put_long_line_end(price, edit out)
}

// Returns the last six digits, with a point among them and a line feed after.
inline fn last_digits(cents: Cents) -> u64 {
  claim bytes_of(result)
    == four_digits(cents / 100 % 10_000) + ['.', digit(cents / 10), digit(cents), '\n']

  low = u32(cents % 1_000_000)
  digit_group(low / 100) | u64('.') << 32 | (digit_group(low % 100) >> 16) << 40 | u64('\n') << 56
}

// Writes the first `size` bytes of the word, less up to `most` zeros that they begin with.
inline fn put_without_zeros(word: u64, most: Int, size: Int, edit out: [u8]) -> Size {
  proved require 0 <= most < size <= 8 and out.size >= 8
  claim 0 <= size - result <= most
  claim are_leading_zeros(bytes_of(word), size - result, most)
  claim out[..result] == bytes_of(word)[size - result..size]

  zeros = ((word ^ 0x3030_3030_3030_3030) | u64(1) << (8 * most)).trailing_zeros() / 8
  put_word(edit out, 0, word >> (8 * zeros))
  proof shifted_bytes(word, zeros)
  size - zeros
}

inline fn put_word(edit out: [u8], at: Size, word: u64) {
  require at + 8 <= out.size
  claim out[..at + 8] == (old out)[..at] + bytes_of(word)

  out.store_le64(at, word)
}

fn put_long_line_end(price: Rate, edit out: [u8]) -> Size {
  require out.size >= 24
  proved require price != missing
  proved require if price.cents() is some(cents) { cents >= 1_000_000 }
  claim result <= 24 and out[..result] == price.spelled() + ['\n']

  cents = price.cents() else {
    out[..7].copy_from("closed\n")
    return 7
  }

  high = cents / 1_000_000
  var size = 0
  if high < 100_000_000 {
    size = put_without_zeros(eight_digits(high), 7, 8, edit out)
    proof trimmed_eight(high, 8 - size)
  } else {
    size = put_without_zeros(digit_group(high / 100_000_000), 3, 4, edit out)
    proof trimmed_four(high / 100_000_000, 4 - size)
    put_word(edit out, size, eight_digits(high % 100_000_000))
    proof ends_in_eight(high)
    size += 8
  }

  prove out[..size] == decimal(high)
  put_word(edit out, size, last_digits(cents))
  proof ends_in_four(cents / 100)
  size + 8
}

fn eight_digits(number: Int) -> u64 {
  require 0 <= number < 100_000_000
  claim bytes_of(result) == four_digits(number / 10_000) + four_digits(number % 10_000)

  digit_group(number / 10_000) | digit_group(number % 10_000) << 32
}

// Reads a rate and the line break after it, and returns them with their size. Returns none if they
// aren't that, and may if the rate has more than 20 bytes.
pub inline fn read_line_end(text: [u8]) -> (Rate, Size)? {
  require text.size >= 24
  claim if result is some((price, size)) {
    is_line_end(text, size) and rate.parse(cell_in(text[..size - 1])) == price
  }

  // Whatever put_line_end wrote is read back.
  claim every price: Rate {
    if price != missing and text.starts_with(price.spelled() + ['\n']) {
      result is some((found, size)) and found == price and size == price.spelled().size + 1
    }
  } by {
    spelled_is_a_cell(price)
  }

  // Digits and a point all have this bit, and a line break's bytes don't.
  word = text.load_le64(0)
  size = (~word & 0x2020_2020_2020_2020).trailing_zeros() / 8
  if 4 <= size < 8 and text[size] == '\n' and short_price(word, size) is some(price) {
    proof short_is_parsed(text, size)
    return (price, size + 1)
  }

  read_other_line_end(text)
}

// Reads the first `size` bytes of the word, if they're digits with a point before the last two.
inline fn short_price(word: u64, size: Int) -> Rate? {
  require 4 <= size <= 8
  claim if result is some(price) {
    is_short_price(word, size) and price.cents() == short_value(word, size)
  }

  // Each byte is now a digit's value, with zeros before them and for the point.
  shift = 64 - 8 * size
  digits = (word <<% shift) ^ ((u64(0x3030_2e30_3030_3030) >> shift) <<% shift)
  if (digits | (digits +% 0x7676_7f76_7676_7676)) & 0x8080_8080_8080_8080 != 0 { return none }

  // This closes the point's gap, and then adds up pairs, fours and all eight.
  packed = (digits & 0xffff_0000_0000_0000) | (digits & 0x0000_00ff_ffff_ffff) << 8
  pairs = ((packed *% 2561) >> 8) & 0x00ff_00ff_00ff_00ff
  fours = ((pairs *% 6_553_601) >> 16) & 0x0000_ffff_0000_ffff
  Rate.of(Int((fours *% 42_949_672_960_001) >> 32))
}

fn read_other_line_end(text: [u8]) -> (Rate, Size)? {
  require text.size >= 24
  claim if result is some((price, size)) {
    is_line_end(text, size) and rate.parse(cell_in(text[..size - 1])) == price
  }

  claim every size in 1..25 {
    if is_line_end(text, size) and rate.parse(cell_in(text[..size - 1])) is not none {
      result is not none
    }
  }

  if text.starts_with("closed\n") { return (rate.closed, 7) }
  size = try text[..24].find('\n')
  cell = text[..size].strip_suffix("\r") else text[..size]
  if 4 <= cell.size <= 8 and short_price(text.load_le64(0), cell.size) is some(price) {
    proof short_is_parsed(text, cell.size)
    return (price, size + 1)
  }

  (try rate.parse(cell), size + 1)
}

// Spells rates as rate.stet does, but a word of eight bytes at a time.
import ./rate { Cents, Rate }

// The four digits of each number below 10,000, as a little-endian word.
const digit_groups: List<u32> =
  List.filled_by(10_000, number => number.zero_pad(4).bytes.load_le32(0))

// Writes what Rate.write would and a line feed, and returns how many bytes that is. It may write
// past them.
pub inline fn put_line_end(price: Rate, edit out: [u8]) -> Size {
  require out.size >= 24

  if price.cents() is some(cents) and cents < 1_000_000 {
    return put_without_zeros(last_digits(cents), 3, 8, edit out)
  }

  put_long_line_end(price, edit out)
}

// Returns the last six digits, with a point among them and a line feed after.
inline fn last_digits(cents: Cents) -> u64 {
  low = u32(cents % 1_000_000)
  u64(digit_groups[low / 100])
    | u64('.') << 32
    | u64(digit_groups[low % 100] >> 16) << 40
    | u64('\n') << 56
}

// Writes the first `size` bytes of the word, less up to `most` zeros that they begin with.
inline fn put_without_zeros(word: u64, most: Int, size: Int, edit out: [u8]) -> Size {
  zeros = ((word ^ 0x3030_3030_3030_3030) | u64(1) << (8 * most)).trailing_zeros() / 8
  out.store_le64(0, word >> (8 * zeros))
  size - zeros
}

fn put_long_line_end(price: Rate, edit out: [u8]) -> Size {
  require out.size >= 24

  cents = price.cents() else {
    out[..7].copy_from("closed\n")
    return 7
  }

  high = cents / 1_000_000
  var size = 0
  if high < 100_000_000 {
    size = put_without_zeros(eight_digits(high), 7, 8, edit out)
  } else {
    size = put_without_zeros(u64(digit_groups[high / 100_000_000]), 3, 4, edit out)
    out.store_le64(size, eight_digits(high % 100_000_000))
    size += 8
  }

  out.store_le64(size, last_digits(cents))
  size + 8
}

fn eight_digits(number: Int) -> u64 {
  require 0 <= number < 100_000_000

  u64(digit_groups[number / 10_000]) | u64(digit_groups[number % 10_000]) << 32
}

// Why a word's bytes are a price's digits.
part of rate_words

spec fn byte_of(word: u64, place: Int) -> u8 {
  require 0 <= place < 8

  u8((word >> (8 * place)) & 255)
}

// In the order that they have in memory.
pub spec fn bytes_of(word: u64) -> [u8] {
  [
    byte_of(word, 0),
    byte_of(word, 1),
    byte_of(word, 2),
    byte_of(word, 3),
    byte_of(word, 4),
    byte_of(word, 5),
    byte_of(word, 6),
    byte_of(word, 7),
  ]
}

proof fn shifted_bytes(word: u64, count: Int) {
  require 0 <= count < 8
  claim bytes_of(word >> (8 * count))[..8 - count] == bytes_of(word)[count..]
}

// A number's last digit.
spec fn digit(number: Int) -> u8 { u8('0' + number.floor_mod(10)) }

spec fn four_digits(number: Int) -> [u8] {
  [digit(number / 1000), digit(number / 100), digit(number / 10), digit(number)]
}

fn group_for(number: Int) -> Int {
  0x3030_3030
    + number / 1000
    + number / 100 % 10 * 0x100
    + number / 10 % 10 * 0x1_0000
    + number % 10 * 0x100_0000
}

// The build tries every number, which a proof can't.
const is_table_right: Bool = digit_groups.size == 10_000
  and every number in 0..10_000 { digit_groups[number] == group_for(number) }

proof fn table_is_right(number: Int) {
  require 0 <= number < 10_000
  claim bytes_of(u64(digit_groups[number])) == four_digits(number) + [0, 0, 0, 0]

  prove is_table_right
  prove digit_groups[number] == group_for(number)
}

// The text begins with that many zeros, and with no more unless that's the most.
spec fn are_leading_zeros(text: [u8], count: Int, most: Int) -> Bool {
  0 <= count <= most < text.size
    and (every i in 0..count { text[i] == '0' })
    and (count == most or text[count] != '0')
}

proof fn trimmed_four(number: Int, zeros: Int) {
  require 0 <= number < 10_000
  claim if are_leading_zeros(four_digits(number), zeros, 3) {
    four_digits(number)[zeros..] == decimal(number)
  }
}

proof fn ends_in_four(number: Int) {
  require number >= 10_000
  claim decimal(number) == decimal(number / 10_000) + four_digits(number % 10_000)
}

proof fn trimmed_eight(number: Int, zeros: Int) {
  require 0 <= number < 100_000_000

  spec digits = four_digits(number / 10_000) + four_digits(number % 10_000)
  claim if are_leading_zeros(digits, zeros, 7) { digits[zeros..] == decimal(number) }

  if number >= 10_000 {
    trimmed_four(number / 10_000, zeros)
    ends_in_four(number)
  }
}

proof fn ends_in_eight(number: Int) {
  require number >= 100_000_000

  spec low = number % 100_000_000
  claim decimal(number)
    == decimal(number / 100_000_000) + four_digits(low / 10_000) + four_digits(low % 10_000)

  ends_in_four(number)
}

// The text's first line feed is the last of that many bytes.
spec fn is_line_end(text: [u8], size: Int) -> Bool {
  1 <= size <= text.size and text[size - 1] == '\n' and every i in 0..size - 1 { text[i] != '\n' }
}

spec fn cell_in(line: [u8]) -> [u8] {
  if line.last() == '\r' { line[..line.size - 1] } else { line }
}

proof fn spelled_is_a_cell(price: Rate) {
  claim 4 <= price.spelled().size <= 18
  claim every byte in price.spelled() { byte != '\n' and byte != '\r' }
}

spec fn is_short_price(word: u64, size: Int) -> Bool {
  require 4 <= size <= 8

  every i in 0..8 {
    if i == size - 3 {
      byte_of(word, i) == '.'
    } else {
      i >= size or '0' <= byte_of(word, i) <= '9'
    }
  }
}

// The digit that's this many bytes before the end, or 0 if there's none so far back.
spec fn digit_back(word: u64, size: Int, back: Int) -> Int {
  require 4 <= size <= 8, 1 <= back

  if back <= size { byte_of(word, size - back) - '0' } else { 0 }
}

spec fn short_value(word: u64, size: Int) -> Int {
  require 4 <= size <= 8

  digit_back(word, size, 1)
    + 10 * digit_back(word, size, 2)
    + 100 * digit_back(word, size, 4)
    + 1000 * digit_back(word, size, 5)
    + 10_000 * digit_back(word, size, 6)
    + 100_000 * digit_back(word, size, 7)
    + 1_000_000 * digit_back(word, size, 8)
}

proof fn short_is_parsed(text: [u8], size: Int) {
  require 4 <= size <= 8 <= text.size

  spec word = text.load_le64(0)

  require is_short_price(word, size)

  claim every byte in text[..size] { byte != '\n' and byte != '\r' }
  claim rate.parse(text[..size]) is some(price) and price.cents() == short_value(word, size)

  prove every i in 0..8 { byte_of(word, i) == text[i] }
  spec whole = text[..size - 3]
  prove every byte in whole { '0' <= byte <= '9' }
  prove 100 * value_of_digits(whole, 10) + 10 * (text[size - 2] - '0') + text[size - 1] - '0'
    == short_value(word, size)

  cut_join(whole, '.', text[size - 2..size])
  prove text[..size] == whole + ['.'] + text[size - 2..size]
  prove whole.parse_digits(10) == value_of_digits(whole, 10)
}

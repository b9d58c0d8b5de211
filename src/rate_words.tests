import ./rate { closed, max_cents }

fn expect_plain_spelling(price: Rate) {
  var out = [u8(0); 24], plain = List<u8>()
  size = put_line_end(price, edit out)
  price.write(edit plain)
  expect out[..size] == plain + ['\n']
}

test "a price is spelled as the plain version spells it" (cents: Cents, shift: u8) {
  expect_plain_spelling(Rate.of(cents >> (shift % 57)))
}

test "so are closed, and the prices at each end of every length" {
  expect_plain_spelling(closed)
  expect_plain_spelling(Rate.of(max_cents))
  for digits in 0..17 {
    for cents in [10.pow(digits) - 1, 10.pow(digits)] { expect_plain_spelling(Rate.of(cents)) }
  }
}

fn expect_plain_reading(cell: [u8], line_break: Str) {
  found = read_line_end(concat([cell, line_break, "1.00\n".repeat(5)]))
  expect found == rate.parse(cell).map(price => (price, cell.size + line_break.size))
}

test "a price is read as the plain version reads it" (cents: Cents, shift: u8, is_crlf: Bool) {
  expect_plain_reading(rate.cents_text(cents >> (shift % 57)), if is_crlf { "\r\n" } else { "\n" })
}

test "so is one with any byte changed" {
  good = each("0.00", "12.34", "567.89", "9999.99", "10203.04", "closed", "129", "12.5")
  for at in 0..good.size {
    for byte in 0..256 {
      var cell = copy good.bytes
      cell[at] = u8(byte)
      if byte != '\n' and byte != '\r' { expect_plain_reading(cell, "\n") }
    }
  }
}

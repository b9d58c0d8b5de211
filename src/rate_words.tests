import ./rate { closed, max_cents }

fn expect_plain_spelling(price: Rate) {
  var out = [u8(0); 24], plain = List<u8>()
  size = put_line_end(price, edit out)
  price.write(edit plain)
  expect out[..size] == plain + ['\n']
}

test "a price is spelled as the plain version spells it" (cents: Cents, shift: u8) {
  expect_plain_spelling(Rate.of(cents >> (shift % 57)))
}

test "so are closed, and the prices at each end of every length" {
  expect_plain_spelling(closed)
  expect_plain_spelling(Rate.of(max_cents))
  for digits in 0..17 {
    for cents in [10.pow(digits) - 1, 10.pow(digits)] { expect_plain_spelling(Rate.of(cents)) }
  }
}

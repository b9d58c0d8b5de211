test "a price is read to the cent" {
  expect parse("129.95") == Rate.of(12_995)
  expect parse("129.5") == Rate.of(12_950) and parse("129") == Rate.of(12_900)
  expect parse("0.07") == Rate.of(7) and parse("007") == Rate.of(700)
  expect parse("999999999999999.99") == Rate.of(max_cents)
}

test "a free night isn't a closed one" {
  expect parse("0") == Rate.of(0) and parse("closed") == closed
  expect written(Rate.of(0)) == "0.00".bytes and written(closed) == "closed".bytes
}

test "anything that would need a guess is refused" {
  text =
    each("", ".", "1.", ".5", "1.005", "-1", "+1", " 1", "1,50", "1e2", "1.x", "1.5x", "Closed")
  expect parse(text) is none
  expect parse("1000000000000000") is none
}

test "what's written reads back the same" (cents: Cents) {
  expect written(Rate.of(cents)) == cents_text(cents).bytes
  expect parse(written(Rate.of(cents))) == Rate.of(cents)
}

test "the rest of a year is spelled as the library spells it" (day: Day) {
  rest = rest_of_year(day)
  for i, word in rest.month_days {
    expect concat([rest.year, word.le_bytes()])
      == "{time.Date.from_day_number(day + i)},\u{0}\u{0}".bytes
  }

  expect rest.month_days.last() == "12-31,".bytes.load_le64_padded()
}

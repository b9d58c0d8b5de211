test "every sheet begins on a Monday" (night: Day) {
  expect time.Date.from_day_number(night).weekday() == column_of(night) % 7 + 1
}

test "a night stays in its column as the snapshots go by" {
  var room = Room { name: "double" }
  for lead in [365, 1, 0] {
    expect room.add(Quote { night: 20_000, lead, rate: Rate.of(lead) })
  }

  sheet = try room.sheets.get(sheet_of(20_000))
  column = sheet.rows.filter_map(row => row.map(rates => rates.value[column_of(20_000)]))
  expect room.sheets.size == 1 and column == [Rate.of(365), Rate.of(1), Rate.of(0)]
}

test "a second rate for the same snapshot and night is refused" {
  var room = Room { name: "double" }
  night = each(first_day, 0, last_day)
  expect room.add(Quote { night, lead: 0, rate: rate.closed })
  expect not room.add(Quote { night, lead: 0, rate: Rate.of(0) })
  expect room.rate(night, 0) == rate.closed and room.rate(night, 1) == missing
}

test "a change to several nights at once is one change" {
  var room = Room { name: "double" }
  monday = night_at(8000, 0)
  for day, prices in [[5, 5, 5, 5], [5, 5, 5, 5], [5, 7, 7, 9]] {
    for i, cents in prices {
      _ = room.add(Quote { night: monday + i, lead: 10 - day + i, rate: Rate.of(cents) })
    }
  }

  expect room.price_changes().map(change => (change.night - monday, change.lead, change.cents))
    == [(0, 10, 5), (1, 9, 7), (3, 11, 9)]
}

const friday = 20_826  // 2027-01-08

expect DateRange.read("2027-01-08") == DateRange { first: friday, last: friday }
expect DateRange.read("2027-01-08..2027-01-08") == DateRange { first: friday, last: friday }
expect DateRange.read("2027-01-08..2027-01-10") == DateRange { first: friday, last: friday + 2 }
expect DateRange.read("2027-01-08..") == DateRange { first: friday, last: last_day }
expect DateRange.read("..2027-01-08") == DateRange { first: first_day, last: friday }

test "no other form is a range" {
  text = each(
    "",
    "..",
    "....",
    "2027-01-09..2027-01-08",
    "2027-02-30",
    "2027-01-08..2027-02-30",
    "2027-1-8",
    "2027-01",
    "2027-01-08...2027-01-09",
    "2027-01-08.2027-01-09",
    "2027-01-08..2027-01-09..",
    "..2027-01-08..",
    "2027-01-08 ..",
    "2027-01-08,2027-01-09",
  )

  expect DateRange.read(text) is none
}

test "any range reads back" (range: DateRange) { expect DateRange.read("{range}") == range }

test "a change has to come after those so far" {
  var page = Page.new(0)
  page.push(cell_at(3, 10), Rate.of(100))
  expect page.push(
    each(cell_at(3, 10), cell_at(2, 9), cell_at(3, 11)),
    Rate.of(200),
  ) fails OutOfOrder {}
  page.push(cell_at(3, 9), rate.closed)
  expect [11, 10, 9, 0].map(lead => page.rate_in(cell_at(3, lead)))
    == [missing, Rate.of(100), rate.closed, rate.closed]
}

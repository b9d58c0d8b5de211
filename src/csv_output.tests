import ./csv_input
import ./history { Group, all_nights }

fn rewritten(lines: [u8], nights: Nights) -> Text {
  var group = Group.new(), parser = csv_input.Parser.new(header), out = List<u8>()
  parser.add_lines(lines, edit group)
  for hotel in group.into_hotels() { write_hotel(hotel, nights, text => out.extend(text)) }
  out.into_text() else panic("the output is UTF-8")
}

const in_order = """
  Alp,2027-01-02,twin,2027-01-02,80.00
  Quay,2027-01-01,king,2027-01-02,0.00
  Quay,2027-01-01,king,2028-01-01,120.05
  Quay,2027-01-01,twin,2027-01-01,closed
  Quay,2027-01-02,king,2027-01-02,closed

  """

test "lines come out in order of hotel, snapshot, room and night" {
  expect rewritten(in_order.lines().reversed().join("\n"), all_nights) == in_order
}

test "only the nights that were asked for come out" {
  night = 20_820  // 2027-01-02
  expect rewritten(in_order, Nights { first: night, last: night }).lines()
    == [0, 1, 4].map(i => in_order.lines()[i])
}

test "odd names, and the ends of the calendar" {
  line = each(
    "\"Zoë, Quay\",2027-01-01,\"6\"\" bed\",2027-01-01,1.00\n",
    " Quay ,0000-01-01,=twin,0000-01-01,1.00\n",
    "Quay,9999-12-31,twin,9999-12-31,1.00\n",
  )

  expect rewritten(line, all_nights) == line
}

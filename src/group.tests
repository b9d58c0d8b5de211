import random
import ./samples { Run, each_snapshot, room_from }

fn quotes_of(room: Room) -> List<Quote> {
  var quotes = List<Quote>()
  each_snapshot(Track.of(room), (day, rates) => {
    for lead, rate in rates {
      if rate != missing { quotes.push(Quote { night: day + lead, lead, rate }) }
    }
  })

  quotes
}

fn Group.add_quote(edit self, quote: Quote) {
  place = @place_of("Quay\ntwin")
  @add(place, quote.night - quote.lead, quote.lead, [quote.rate])
}

test "lines in any order make one track, and none can be given twice" (runs: List<Run>, seed: Int) {
  room = room_from("twin", runs)
  var quotes = quotes_of(room), group = Group.new(), rng = random.new(seed)
  if quotes.is_empty() { return }
  rng.shuffle(edit quotes[rng.below(quotes.size)..])
  for quote in quotes {
    group.add_quote(quote)
    expect group.add_quote(Quote { ..quote, rate: Rate.of(1) }) fails Duplicate(twice)
      and (twice.quote.night, twice.quote.lead) == (quote.night, quote.lead)
  }

  expect group.add_quote(quotes[0]) fails Duplicate { room: "twin", .. }
  expect group.into_hotels() == [Hotel { name: "Quay", tracks: [Track.of(room)] }]
}

test "hotels and rooms come out in order of their names" {
  var group = Group.new()
  for (hotel, room) in [("Quay", "twin"), ("Alp", "suite"), ("Quay", "king"), ("Quay", "twin")] {
    _ = group.place_of("{hotel}\n{room}")
  }

  names =
    group.into_hotels().flat_map(hotel => hotel.tracks.map(room => "{hotel.name} {room.name}"))
  expect names == ["Alp suite", "Quay king", "Quay twin"]
}

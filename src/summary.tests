import ./basis { Basis, Link }
import ./history { Room }
import ./markup { Percent }
import ./packer
import ./rate { Rate }
import ./samples { room_of }
import ./track { Track }

test "a room is listed after the one that it follows" {
  percent = Percent { points: 1250, unit: :one, rounding: :up }
  bases = [
    ("attic", Basis.linked(Link { parent: 1, markup: :percent(percent) })),
    ("double", Basis.own(Ladder.of([0, 7900, 9950]))),
    ("hut\u{1b}", Basis.own(Ladder.of([]))),
    ("twin", Basis.linked(Link { parent: 1, markup: :amount(2000) })),
    ("yurt", Basis.own(Ladder.of(List.filled_by(1000, i => i + 1)))),
  ]

  ladders = List.filled(bases.size, Ladder.of([]))
  part =
    bases.flat_map(((name, basis)) => first_codec.encode_room(Room { name }, basis, [], ladders))
  expect describe_hotel("Quay", part, true) == """
    Quay: 1,070 bytes
      double     18 bytes  ladder 0.00 79.00 99.50
      hut�       11 bytes  no ladder
      yurt    1,012 bytes  ladder of 1,000 levels from 0.01 to 10.00
      attic      16 bytes  double + 12.50%, rounded up to the next 1.00
      twin       13 bytes  double + 20.00

    """
}

test "a ladder is listed even if the room's moves aren't counted on it" {
  room = room_of("double", 200, 20, (day, night) => Rate.of(100 * ((day + 3 * night) % 50)))
  part = packer.pack_tracks([Track.of(room)])
  expect hotel_codec.read_records(part)[0].basis == :own(Ladder.of([]))
  expect describe_hotel("Quay", part, false).ends_with("ladder of 50 levels from 0.00 to 49.00\n")
}

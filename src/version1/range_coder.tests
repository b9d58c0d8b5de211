import random

type Item = bit(Bool) | rare_bit(Bool) | number(Number)

fn encoded(items: [Item]) -> List<u8> {
  var encoder = Encoder.new(), common = even, rare = unlikely, numbers = NumberOdds.new()
  for item in items {
    match item {
      :bit(bit) => encoder.bit(edit common, bit)
      :rare_bit(bit) => encoder.bit(edit rare, bit)
      :number(number) => encoder.number(edit numbers, number)
    }
  }

  encoder.finish()
}

// Decodes an item of the same kind as each of `like`.
fn decoded(bytes: [u8], like: [Item]) -> List<Item> {
  var decoder = Decoder.new(bytes), common = even, rare = unlikely, numbers = NumberOdds.new()
  like.map(item => match item {
    :bit(_) => Item.bit(decoder.bit(edit common))
    :rare_bit(_) => Item.rare_bit(decoder.bit(edit rare))
    :number(_) => Item.number(decoder.number(edit numbers))
  })
}

test "decoding undoes encoding" (items: List<Item>) {
  expect decoded(encoded(items), items) == items
}

test "numbers at each end of every width" {
  items = List.filled_by(2 * max_width, i => Item.number((1 << ((i + 1) / 2)) - i % 2))
  expect decoded(encoded(items), items) == items
}

test "a long stream is close to its entropy" {
  chance = each(0.5, 0.1, 0.02, 0.98)
  var rng = random.new(7)
  items = List.filled_by(100_000, _ => Item.bit(rng.chance(chance)))
  bytes = encoded(items)
  entropy = -(chance * chance.log2() + (1.0 - chance) * (1.0 - chance).log2())
  expect decoded(bytes, items) == items
  expect F64(bytes.size) < 1.03 * entropy * 100_000.0 / 8.0
}

test "a surprise after a long run" {
  usual = each(false, true)
  items = List.filled_by(20_000, i => Item.bit(usual != (i % 5000 == 4999)))
  expect decoded(encoded(items), items) == items
}

// Bits that are decoded from just above a half keep the range astride it, so the encoder writes
// 7f ff ff… and has to carry through them all.
test "a carry passes through a run of full bytes" {
  items = decoded([0x80, 0, 0, 0, 0, 0, 0, 0, 0, 0, 0, 0, 1], List.filled(200, Item.bit(true)))
  expect decoded(encoded(items), items) == items
}

test "any bytes can be decoded" (bytes: List<u8>, like: List<Item>) {
  expect decoded(bytes, like).size == like.size
}

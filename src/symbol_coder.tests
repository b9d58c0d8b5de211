import random

data Item { symbol: Symbol, bits: u16 }

// So that the decoder can tell, a symbol's width here is the symbol itself, but the last has 16.
fn width_of(symbol: Symbol) -> Width {
  if symbol == 15 { 16 } else { symbol }
}

fn Item.parts(self) -> (Symbol, Int) { (@symbol, Int(@bits) % (1 << width_of(@symbol))) }

fn encoded(items: [(Symbol, Int)], odds: Odds) -> List<u8> {
  var encoder = Encoder.new(items.size)
  for (symbol, bits) in items { encoder.put(odds, symbol, width_of(symbol), u16(bits)) }
  encoder.finish()
}

fn decoded(bytes: [u8], count: Int, odds: Odds) -> List<(Symbol, Int)> {
  var decoder = Decoder.new(bytes)
  List.filled_by(count, _ => {
    symbol = decoder.symbol(odds)
    (symbol, decoder.bits(width_of(symbol)))
  })
}

test "decoding undoes encoding, whatever the odds" (items: List<Item>, levels: [Level; 16]) {
  parts = items.map(item => item.parts())
  expect decoded(encoded(parts, Odds.of(levels)), parts.size, Odds.of(levels)) == parts
}

test "the least likely symbol with the most bits, many times over" {
  var levels = [Level(15); 16]
  levels[15] = 0
  items: List<(Symbol, Int)> = List.filled(100, (15, each(0, 0xffff)))
  expect decoded(encoded(items, Odds.of(levels)), 100, Odds.of(levels)) == items
}

test "a long stream is close to the cost of its odds, and that to its entropy" {
  chance = each(0.5, 0.1, 0.02, 0.98)
  var rng = random.new(7), counts = [0; 16]
  items: List<(Symbol, Int)> = List.filled_by(100_000, _ => (Int(rng.chance(chance)), 0))
  for (symbol, _) in items { counts[symbol] += 1 }
  odds = Odds.of(levels_for(counts))
  bytes = encoded(items, odds)
  entropy = -(chance * chance.log2() + (1.0 - chance) * (1.0 - chance).log2())
  expect decoded(bytes, items.size, odds) == items
  expect (F64(8 * bytes.size - counts[1]) - odds.cost(counts)).abs() < 16.0
  expect odds.cost(counts) < (entropy + 0.02) * 100_000.0
}

// Symbols that are decoded from just above a half keep the range astride it, so the encoder writes
// 7f ff ff… and has to carry through them all.
test "a carry passes through a run of full bytes" {
  odds = Odds.of(levels_for([5, 3, 1, 0, 0, 0, 0, 0, 0, 0, 0, 0, 0, 0, 0, 0]))
  items = decoded([0x80, 0, 0, 0, 0, 0, 0, 0, 0, 0, 0, 0, 0, 0, 0, 0, 1], 200, odds)
  expect decoded(encoded(items, odds), 200, odds) == items
}

test "any bytes can be decoded" (bytes: List<u8>, levels: [Level; 16]) {
  for (symbol, bits) in decoded(bytes, 50, Odds.of(levels)) {
    expect 0 <= bits < 1 << width_of(symbol)
  }
}

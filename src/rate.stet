// What a snapshot says about one room on one night, and how that's written.
must not panic

// This is as many digits as leave room in an Int for sums and differences of prices.
pub const max_cents = 99_999_999_999_999_999

pub type Cents = Int where 0 <= it <= max_cents

// A price, `closed` or `missing`. It's one word and not a variant, as there are millions of them.
pub type Rate { code: Code }

type Code = Int where -2 <= it <= max_cents

Rate is Equal

// The room isn't on sale that night.
pub const closed = Rate { code: -1 }

// The snapshot has no line for that night.
pub const missing = Rate { code: -2 }

pub fn Rate.of(cents: Cents) -> Rate {
  // No price, not even 0.00, can be taken for a closed night or a missing one.
  claim result != closed and result != missing
  claim result.cents() == cents

  Rate { code: cents }
}

pub fn Rate.cents(self) -> Cents? {
  claim (result is none) == (self == closed or self == missing)

  if @code >= 0 { @code } else { none }
}

// Every rate has a number of its own, for storing it in fewer bits than an Int's.
pub type RateNumber = Int where 0 <= it <= max_cents + 2

pub fn Rate.number(self) -> RateNumber {
  claim Rate.numbered(result) == self

  @code + 2
}

pub fn Rate.numbered(number: RateNumber) -> Rate { Rate { code: number - 2 } }

// Reads `closed`, or an amount with up to two decimal places. It never rounds.
pub fn parse(text: [u8]) -> Rate? {
  claim (result == closed) == (text == "closed".bytes)
  claim result != missing
  claim every rate: Rate {
    if rate != missing and text == rate.spelled() { result == rate }
  }

  if text == "closed".bytes { return closed }
  Rate.of(try parse_cents(text))
}

fn parse_cents(text: [u8]) -> Cents? {
  claim every cents: Cents {
    if text == spelling(cents) { result == cents }
  } by {
    spelling_has_parts(cents)
  }

  // An amount with fewer places is read to the cent too, so 129.5 is never 129.05.
  claim every cents: Cents {
    if cents % 100 == 0 and text == decimal(cents / 100) { result == cents }
  }

  claim every cents: Cents {
    if cents % 10 == 0 and text == decimal(cents / 100) + ['.', u8('0' + cents / 10 % 10)] {
      result == cents
    }
  }

  (whole, fraction) = text.cut('.')
  units = try whole.parse_digits(10)
  hundredths = match fraction {
    none => 0
    some([tenths]) => 10 * Int(try tenths.to_digit(10))
    some([tenths, last]) => 10 * Int(try tenths.to_digit(10)) + Int(try last.to_digit(10))
    else => return none
  }

  Cents.of(i128(units) * 100 + hundredths)
}

// Appends `closed`, or the price with two decimal places.
pub fn Rate.write(self, edit out: List<u8>) {
  proved require self != missing
  claim (out == old out + "closed".bytes) == (self == closed)
  claim out == old out + @spelled()

  if @cents() is some(cents) { write_cents(cents, edit out) } else { out.extend("closed") }
}

fn write_cents(cents: Cents, edit out: List<u8>) {
  claim out == old out + spelling(cents)

  out.extend_number(cents / 100, 10)
  out.extend(['.', '0' + u8(cents / 10 % 10), '0' + u8(cents % 10)])
}

pub fn cents_text(cents: Cents) -> Text { "{cents / 100}.{(cents % 100).zero_pad(2)}" }

// What any code that writes a rate has to write.
pub spec fn Rate.spelled(self) -> [u8] {
  if @cents() is some(cents) { spelling(cents) } else { "closed".bytes }
}

pub spec fn spelling(cents: Cents) -> [u8] {
  decimal(cents / 100) + ['.', u8('0' + cents / 10 % 10), u8('0' + cents % 10)]
}

proof fn spelling_has_parts(cents: Cents) {
  claim spelling(cents).cut('.').0 == decimal(cents / 100)
  claim spelling(cents).cut('.').1 is some(places)
    and places == [u8('0' + cents / 10 % 10), u8('0' + cents % 10)]
  claim decimal(cents / 100).parse_digits(10) == cents / 100
}

fn written(rate: Rate) -> List<u8> {
  proved require rate != missing

  var out = List<u8>()
  rate.write(edit out)
  out
}

// Every price, and `closed`, reads back as it was written.
pub proof fn reads_back(rate: Rate) {
  require rate != missing
  claim parse(written(rate)) == rate
}

// Lengths are whole numbers of ticks, so that no sum or comparison is ever rounded.

pub const max_ticks = 100_000

pub type Length = Int where 0 <= it <= max_ticks
pub type Positive = Int where 1 <= it <= max_ticks

// A gauge reads zero where the deck sat on its old bearings, and may dip below that.
pub type Height = Int where -max_ticks <= it <= max_ticks

// An inch has 8,000 ticks, since both a thousandth and a sixty-fourth divide that. An
// ordinary gauge shows `decimals` places, and its last digit is worth `gauge_step` ticks.
pub table Unit | label: Str | symbol: Str | ticks: Int | decimals: Int | gauge_step: Positive
    | finest: Str {
  millimeters | "Millimeters" | "mm" | 100  | 1 | 10 | "0.01"
  inches      | "Inches"      | "in" | 8000 | 3 | 8  | "0.001 or 1/64"
}

const millionths = 1_000_000

// Reads "12.5", "-0,2", "3/16" or "1 1/2". An entry that falls between two ticks is refused.
pub fn Unit.read(self, typed: Str) -> Height? {
  claim never panics
  claim terminates

  text = typed.trim()
  if text.strip_prefix("-") is some(rest) { return Height.of(-(try @read_unsigned(rest))) }
  Height.of(try @read_unsigned(text))
}

fn Unit.read_unsigned(self, text: Str) -> Int? {
  (top, bottom) = try if text.has('/') { read_fraction(text) } else { read_decimal(text) }
  if bottom == 0 or top * @ticks % bottom != 0 { return none }
  top * @ticks / bottom
}

fn read_fraction(text: Str) -> (Int, Int)? {
  (before, after) = text.cut('/')
  bottom = try read_digits(try after)
  (first, second) = before.cut(' ')
  numerator = second else return (try read_digits(first), bottom)
  (try read_digits(first) * bottom + try read_digits(numerator), bottom)
}

fn read_decimal(text: Str) -> (Int, Int)? {
  (whole, rest) = text.cut(if text.has(',') { ',' } else { '.' })
  decimals = rest else ""
  if whole.is_empty() and decimals.is_empty() { return none }

  // "1,000" is a thousand to some people and one to others.
  if text.has(',') and decimals.size == 3 and whole != "0" { return none }
  top = try read_digits("0{whole}")
  part = try read_digits("0{decimals}")
  bottom = 10.pow(decimals.size)
  (top * bottom + part, bottom)
}

// The limit on digits keeps all the arithmetic above far from overflow.
fn read_digits(text: Str) -> Int? {
  claim if result is some(number) { 0 <= number < 10_000_000 and text.size <= 7 }

  if text.size > 7 { return none }
  Int(try text.parse_digits(10))
}

// The exact value, with at least as many decimals as a gauge shows.
pub fn Unit.number(self, ticks: Int) -> Text {
  claim is_written_exactly(result, ticks, self)

  @with_decimals(ticks, @decimals)
}

pub fn Unit.show(self, ticks: Int) -> Text { "{@number(ticks)} {@symbol}" }

// A thickness as it's stamped on a plate, such as "5" or "3/16".
pub fn Unit.stamp(self, ticks: Length) -> Text {
  if self == :inches and ticks % @ticks != 0 {
    (whole, part) = (ticks / @ticks, ticks % @ticks)
    for bottom in [2, 4, 8, 16, 32, 64] {
      if part * bottom % @ticks != 0 { continue }
      fraction = "{part * bottom / @ticks}/{bottom}"
      return if whole == 0 { fraction } else { "{whole} {fraction}" }
    }
  }

  @with_decimals(ticks, 0)
}

// The text is this many ticks exactly, in decimal: a sign if it's negative, the whole units, and
// any digits after a point.
spec fn is_written_exactly(text: Str, ticks: Int, unit: Unit) -> Bool {
  (whole, part) = (ticks.abs() / unit.ticks, ticks.abs() % unit.ticks)
  sign = if ticks < 0 { "-" } else { "" }
  (part == 0 and text == "{sign}{whole}") or any digits: Text {
    text == "{sign}{whole}.{digits}"
      and (every digit in digits.bytes { '0' <= digit <= '9' })
      and value_of_digits(digits, 10) * unit.ticks == part * 10.power(digits.size)
  }
}

fn Unit.with_decimals(self, ticks: Int, least: Int) -> Text {
  claim is_written_exactly(result, ticks, self)

  sign = if ticks < 0 { "-" } else { "" }
  whole = ticks.abs() / @ticks
  part = ticks.abs() % @ticks
  proof number_reads_back(part * millionths / @ticks, 6)
  var decimals = (part * millionths / @ticks).zero_pad(6)
  prove decimals.size == 6
  while decimals.size > least and decimals.ends_with("0") {
    invariant value_of_digits(decimals, 10) * @ticks == part * 10.power(decimals.size)

    decimals.truncate(decimals.size - 1)
  }

  if decimals.is_empty() { "{sign}{whole}" } else { "{sign}{whole}.{decimals}" }
}

const mm = Unit.millimeters
const inch = Unit.inches

test "decimals and fractions are read exactly" {
  expect mm.read("12") == 1200 and mm.read(" 12.5 ") == 1250 and mm.read("12,5") == 1250
  expect mm.read(".05") == 5 and mm.read("3.") == 300 and mm.read("-0.2") == -20
  expect inch.read("0.001") == 8 and inch.read("0,125") == 1000
  expect inch.read("1/64") == 125 and inch.read("1 1/2") == 12_000
}

test "what isn't plainly one length is refused" {
  typed = each(
    "",
    ".",
    "-",
    "--1",
    "+1",
    "1.2.3",
    "1,2.3",
    "1 2",
    "5mm",
    "1e2",
    "1/0",
    "1/",
    "/2",
    "1-1/2",
    "1,000",
    "0.001",
    "1/3",
    "1000.01",
    "99999999999999999999",
    "0.00000000000000000001",
  )
  expect mm.read(typed) is none
}

test "a length is written without rounding" {
  expect mm.show(500) == "5.0 mm" and mm.show(1234) == "12.34 mm" and mm.show(-5) == "-0.05 mm"
  expect inch.show(4000) == "0.500 in" and inch.show(125) == "0.015625 in"
}

test "a plate is named as it's stamped" {
  expect mm.stamp(1000) == "10" and mm.stamp(50) == "0.5"
  expect inch.stamp(1500) == "3/16" and inch.stamp(12_000) == "1 1/2"
  expect inch.stamp(8000) == "1" and inch.stamp(80) == "0.01"
}

test "whatever is written reads back the same" (unit: Unit, height: Height, length: Length) {
  expect unit.read(unit.number(height)) == height
  expect unit.read(unit.stamp(length)) == length
}

test "no text makes reading panic" (unit: Unit, typed: Text) { _ = unit.read(typed) }

type Whole = Int where 0 <= it <= 12
type Bottom = Int where 1 <= it <= 64

// Reading back only tries the ways that the page writes a length, and a crew has others.
test "a decimal is read as its value, or refused if that's between two ticks" (
  unit: Unit,
  whole: Whole,
  digits: u16,
  is_negative: Bool,
) {
  (places, point) = (each(1, 2, 3, 4), each(".", ","))
  (bottom, per_unit) = (10.pow(places), if unit == mm { 100 } else { 8000 })
  top = Int(digits) % bottom
  (sign, factor) = if is_negative { ("-", -1) } else { ("", 1) }
  read = unit.read("{sign}{whole}{point}{top.zero_pad(places)}")
  ticks = whole * per_unit + top * per_unit / bottom
  could_be_thousands = point == "," and places == 3 and whole > 0
  if top * per_unit % bottom != 0 or ticks > 100_000 or could_be_thousands {
    expect read is none
  } else {
    expect read == factor * ticks
  }
}

test "a fraction is read as its value or refused, whether or not it's in its lowest terms" (
  whole: Whole,
  top: Bottom,
  bottom: Bottom,
) {
  read = inch.read(if whole == 0 { "{top}/{bottom}" } else { "{whole} {top}/{bottom}" })
  ticks = whole * 8000 + top * 8000 / bottom
  if top * 8000 % bottom != 0 or ticks > 100_000 {
    expect read is none
  } else {
    expect read == ticks
  }
}

const mm = Unit.millimeters
const inch = Unit.inches

test "decimals and fractions are read exactly" {
  expect mm.read("12") == 1200 and mm.read(" 12.5 ") == 1250 and mm.read("12,5") == 1250
  expect mm.read(".05") == 5 and mm.read("3.") == 300 and mm.read("-0.2") == -20
  expect inch.read("0.001") == 8 and inch.read("0,125") == 1000
  expect inch.read("1/64") == 125 and inch.read("1 1/2") == 12_000
}

test "what isn't plainly one length is refused" {
  typed = each(
    "",
    ".",
    "-",
    "--1",
    "+1",
    "1.2.3",
    "1,2.3",
    "1 2",
    "5mm",
    "1e2",
    "1/0",
    "1/",
    "/2",
    "1-1/2",
    "1,000",
    "0.001",
    "1/3",
    "1000.01",
    "99999999999999999999",
    "0.00000000000000000001",
  )
  expect mm.read(typed) is none
}

test "a length is written without rounding" {
  expect mm.show(500) == "5.0 mm" and mm.show(1234) == "12.34 mm" and mm.show(-5) == "-0.05 mm"
  expect inch.show(4000) == "0.500 in" and inch.show(125) == "0.015625 in"
}

test "a plate is named as it's stamped" {
  expect mm.stamp(1000) == "10" and mm.stamp(50) == "0.5"
  expect inch.stamp(1500) == "3/16" and inch.stamp(12_000) == "1 1/2"
  expect inch.stamp(8000) == "1" and inch.stamp(80) == "0.01"
}

test "whatever is written reads back the same" (unit: Unit, height: Height, length: Length) {
  expect unit.read(unit.number(height)) == height
  expect unit.read(unit.stamp(length)) == length
}

test "no text makes reading panic" (unit: Unit, typed: Text) { _ = unit.read(typed) }

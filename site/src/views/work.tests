import test_tabs { BrowserTab, css }
import ../crew { at_first_lift, begin_descent, example_with_clearance, follow, pack, record_all }

with test_tabs

fn number(tab: BrowserTab, selector: Str, attribute: Str) -> F64 {
  tab.attribute(css(selector), attribute)?.to_float() else panic("that isn't a number")
}

test "the meters show the widest pair of each kind" {
  tab = at_first_lift()
  expect tab.texts(css(".meter small")) == ["Level", "Level", "Level"]
  record_all(tab, ["1", "3", "4.5", "6"])
  expect tab.texts(css(".meter .figure")) == ["2.0 of 4.0 mm", "3.5 of 6.0 mm", "5.0 of 7.0 mm"]
  expect tab.texts(css(".meter small")) == ["A2 above A1", "B1 above A1", "B2 above A1"]
  expect tab.attribute(css(".meter:first-child .fill"), "style")?.contains("50%") == true
  expect tab.count(css(".meter.over")) == 0

  pack(tab)
  record_all(tab, ["1", "3", "4.5", "8.1"])
  expect tab.texts(css(".meter.over .name")) == ["Diagonal"]
}

test "the stacks and the truck change only when the packing is confirmed" {
  tab = at_first_lift()
  record_all(tab, ["1", "3", "4.6", "7"])
  expect tab.texts(css(".total")) == ["No plates", "No plates", "No plates", "No plates"]
  expect tab.texts(css(".gap.loose")) == ["Gap 3.0 mm", "Gap 4.6 mm", "Gap 7.0 mm"]
  expect tab.texts(css(".pile")) == ["6 × 10 mm", "8 × 5 mm", "12 × 2 mm", "8 × 1 mm"]

  pack(tab)
  expect tab.texts(css(".total"))
    == ["No plates", "2 + 1 = 3.0 mm", "2 + 2 = 4.0 mm", "5 + 2 = 7.0 mm"]
  expect tab.texts(css(".gap")) == ["Gap 1.0 mm", "Gap 0.0 mm", "Gap 0.6 mm", "Gap 0.0 mm"]
  expect tab.texts(css(".pile")) == ["6 × 10 mm", "7 × 5 mm", "8 × 2 mm", "7 × 1 mm"]
}

test "plates are drawn to scale, from the bottom up" {
  tab = at_first_lift()
  record_all(tab, ["1", "3", "4.6", "7"])
  pack(tab)

  // The target of 10 mm fills 84 units above a floor at 96.
  (five, two) = (".stacks li:nth-child(4) .plate-1", ".stacks li:nth-child(4) .plate-2")
  drawn = [
    number(tab, five, "y"),
    number(tab, five, "height"),
    number(tab, two, "y"),
    number(tab, two, "height"),
  ]
  expect drawn.map(it => it.to_fixed(1)) == ["54.0", "42.0", "37.2", "16.8"]
  expect number(tab, ".stacks li:nth-child(1) .deck", "y").to_fixed(1) == "75.6"
}

test "the picture lifts the corner whose gauge rose" {
  tab = at_first_lift()
  record_all(tab, ["0", "0", "2.5", "0"])

  // The near girder is drawn last. Its top is at 288, and 2.5 mm is drawn as 14.
  expect tab.attribute(css(".girder:nth-last-of-type(2)"), "d")
    == "M88.8 288.0L671.2 274.0L671.2 287.0L88.8 301.0Z"
}

test "the picture of the bridge shows the packing that's confirmed, and not the gap" {
  tab = at_first_lift()
  record_all(tab, ["0", "0", "2.5", "0"])
  pack(tab)

  // B1 is the third jack. Its cribbing ends at 301, and 2 mm is drawn as 11.2.
  expect tab.attribute(css(":nth-child(3 of g.jack) .packing"), "d")
    == "M627.5 301.0L605.7 301.0L605.7 289.8L627.5 289.8Z"
}

test "the arrow points the way that the jack should go" {
  tab = at_first_lift()
  expect tab.count(css(`[transform$="rotate(0)"] > .arrow`)) == 1
  _ = follow(tab)
  begin_descent(tab, ["10", "10", "10", "10"])
  pack(tab)
  expect tab.count(css(`[transform$="rotate(180)"] > .arrow`)) == 1
}

test "a packing step draws the stack to be built, under the deck as it stands" {
  tab = at_first_lift()
  record_all(tab, ["3.5", "0", "0", "0"])

  // Here the longest stroke, of 5 mm, fills the 84 units.
  expect tab.count(css(".check .plate")) == 2
  expect number(tab, ".check .plate-3", "y").to_fixed(1) == "45.6"
  expect number(tab, ".check .deck", "y").to_fixed(1) == "25.2"
}

test "a deck that's up says how its gauges stand" {
  tab = at_first_lift()
  record_all(tab, ["10.2", "9.6", "10", "10.4"])
  pack(tab)
  expect tab.has_text(css(".step"), "The gauges read from 9.6 to 10.4 mm.")
}

test "with a clearance, the pictures stand each stack on the lower cribbing" {
  tab = example_with_clearance("5")
  pack(tab)
  record_all(tab, ["2.5", "0", "0", "0", "0", "0"])
  pack(tab)

  // From the cribbing to the target is 20 mm, which fills 84 units. A1 has 5 + 2 under 7.5 mm.
  expect number(tab, ".stacks li:nth-child(1) .plate-2", "y").to_fixed(1) == "66.6"
  expect number(tab, ".stacks li:nth-child(1) .deck", "y").to_fixed(1) == "52.5"

  // On the bridge it fills 56. B1's plate of 5 mm comes up to the girder's underside, at 287.
  expect tab.attribute(css(":nth-child(4 of g.jack) .packing"), "d")
    == "M627.5 301.0L605.7 301.0L605.7 287.0L627.5 287.0Z"
  expect tab.attribute(css(".girder:nth-last-of-type(2)"), "d")
    == "M88.8 267.0L671.2 274.0L671.2 287.0L88.8 280.0Z"

  // The chart has the cribbing at 95, and the target at 15.
  tab.click("Chart")
  expect tab.attribute(css("path.series-0"), "d") == "M0.0 75.0L100.0 65.0"
}

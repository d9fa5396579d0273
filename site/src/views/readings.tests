import test_tabs { BrowserTab, css }
import ../crew { example_at_first_lift, heading, logged, same }

with test_tabs

const jacks = ["A1", "A2", "A3", "B1", "B2", "B3"]

fn entries(tab: BrowserTab) -> List<Text> { jacks.map(jack => tab.value("Gauge {jack}")) }

test "every gauge starts blank, and Same fills in one" {
  tab = example_at_first_lift()
  expect entries(tab) == ["", "", "", "", "", ""]
  expect jacks.map(jack => tab.count(same(jack))) == [0, 1, 1, 1, 1, 1]

  tab.type("Gauge A1", "3.5")
  tab.click("Record the readings")
  expect logged(tab).size == 2
  expect tab.texts(css(".problem")) == List.filled(5, Text("Read this gauge."))

  tab.click(same("A2"))
  expect entries(tab) == ["3.5", "0.0", "", "", "", ""]
  for jack in jacks[2..] { tab.click(same(jack)) }
  expect logged(tab).size == 2
  tab.click("Record the readings")
  expect heading(tab) == "Pack under A1" and tab.texts(css(".sum")) == ["2 + 1 = 3.0 mm"]
}

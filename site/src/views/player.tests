import test_tabs { css, open_tab, wait }

with test_tabs

test "the slider shows the deck as it is before any stroke" {
  tab = open_tab("/")
  wait(1s)
  tab.type("Place in the rehearsal", "7")
  expect tab.texts(css(".tag")) == ["A1 7.0", "A2 3.5", "A3 5.5", "B1 3.5", "B2 3.5", "B3 6.0"]
  expect tab.texts(css(".tag.moving")) == ["A2 3.5"]
  expect tab.is_visible("Stroke 8: Raise A2 to 9.0 mm")

  tab.type("Place in the rehearsal", "22")
  expect tab.is_visible("Up and packed. Change the bearings.")
  tab.type("Place in the rehearsal", "23")
  expect tab.is_visible("Stroke 23: Lower A1 to 11.5 mm")
}

test "the rehearsal plays to its end, even if the job gets shorter meanwhile" {
  tab = open_tab("/")
  wait(1s)
  tab.click("Watch it")
  wait(15s)
  tab.type("Target lift", "2")
  wait(2s)
  expect tab.is_visible("Down on the new bearings") and tab.is_visible("Watch it")
}

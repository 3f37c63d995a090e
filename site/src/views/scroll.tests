import test_tabs { css }
import ../playing { start }

with test_tabs

test "the record shows each corner's distances in turn" {
  tab = start()
  expect tab.texts(css(".measures span"))
    == ["11 knots from the Eye stone", "12 knots from the Ankh stone"]
  expect tab.has_text(css(".advice"), "Hook the rope on the Eye stone.")
  tab.click("Drop stake")
  expect tab.is_visible("Corner 2 of 2")
  expect tab.texts(css(".measures span")) == ["8 knots from stake 1", "14 knots from the Eye stone"]
  tab.click("Hook")
  expect tab.texts(css(".hooked span")) == ["8 knots from stake 1"]
  expect tab.has_text(css(".advice"), "lock the rope at 8 knots")
}

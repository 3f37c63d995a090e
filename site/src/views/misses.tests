import test_tabs { css, role }
import ../playing { open, stake_and_finish, the_link }
import ../vector { Vector }

with test_tabs

test "a screen reader finds the table by its name, and the Tab key reaches it" {
  set_time_limit(3m)
  tab = open(the_link)
  stake_and_finish(tab, [Vector { x: 5.0, y: 14.0 }, Vector { x: 13.0, y: 12.6 }])
  expect tab.count(role(:table, "How far each stake is from its corner")) == 1
  expect tab.texts(role(:columnheader)) == ["Knots off", "Yours", "Rival's"]
  expect tab.texts(role(:cell)) == ["Stake 1", "0.1", "0.1", "Stake 2", "1.0", "1.0"]
  tab.press("tab")
  expect tab.count(css(".misses:focus-within")) == 1
}

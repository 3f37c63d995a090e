import test_tabs { css, role, wait }
import ../helpers { at }
import ../playing { open, open_iunu, stake_and_finish, stake_iunu_with, the_link }
import ../reading { post_selector }
import ../vector { Vector }
import ../village { Village }

with test_tabs

test "a screen reader finds the table by its name, and the Tab key reaches it" {
  set_time_limit(3m)
  tab = open(the_link)
  stake_and_finish(tab, [Vector { x: 5.0, y: 14.0 }, Vector { x: 13.0, y: 12.6 }])
  expect tab.count(role(:table, "How far each stake is from its corner")) == 1
  expect tab.texts(role(:columnheader)) == ["Knots off", "Yours", "Rival's"]
  expect tab.texts(role(:cell)) == ["Stake 1", "0.1", "0.1", "Stake 2", "1.0", "1.0"]
  tab.press("tab")
  expect tab.count(css(".misses:focus-within")) == 1
}

test "each stake's miss is listed, and one that stands on a farmer is drawn over her" {
  set_time_limit(4m)
  tab = open_iunu()
  stake_iunu_with(tab, [(6, at(21.0, 4.0)), (10, at(4.0, 13.0))])
  expect tab.texts(css(".flood")) == ["Iunu, flood 3"]
  expect tab.texts(css(".misses th")) == ["Knots off", "Yours"]
  expect tab.texts(css(".misses td:first-child")) == List.filled_by(10, i => "Stake {i + 1}")
  expect tab.texts(css(".misses td:last-child"))
    == ["0.0", "0.0", "0.0", "0.0", "0.0", "2.2", "0.0", "0.0", "0.0", "3.0"]
  expect tab.bounding_box(css(".misses")) == tab.bounding_box(css(".misses table"))

  wait(2s)
  stake_10 = post_selector(Village.iunu.stones + 9)
  merit = tab.bounding_box(css(".villagers > g:nth-child(5)"))
  expect tab.bounding_box(css("{stake_10} text")).overlaps(merit)
  expect tab.texts(css("{stake_10} text")) == ["10"]

  // SVG paints in order, so whatever comes later is on top.
  expect tab.count(css(".villagers .villager")) == 9 and tab.count(css(".villagers ~ .post")) == 15
}

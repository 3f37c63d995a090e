import test_tabs { css }
import ../playing { open, stake_all_on_the_run }

with test_tabs

test "after Iunu comes a new year, which is an ordinary survey of Abu" {
  set_time_limit(3m)
  tab = open("/?flood=iunu-3")
  stake_all_on_the_run(tab)
  tab.click("Call farmers")
  expect tab.texts(css("aside button"))[2..] == ["Flood it again", "A new year"]
  tab.click("A new year")
  expect tab.is_visible("Corner 1 of 2") and tab.address() == "/"
  expect tab.attribute("Survey Abu", "aria-current") == "true"
}

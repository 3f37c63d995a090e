// Asking before a survey is left.
import test_tabs { BrowserTab, css, open_tab, role }
import ./helpers { eye_stone, stake_1 }
import ./playing { botch, hook, open, run_to, set_off, start, the_link }
import ./reading { map, position_of_post, says_friendly, shows }

with test_tabs

fn carve_an_arc(tab: BrowserTab) {
  hook(tab, eye_stone)
  tab.click("Lock at knot 11")
  run_to(tab, 12.0, 17.0)
}

type Stage = demonstration | untouched | ran_about | carved | staked | pulled | all_staked | judged
type Exit = village | reload

test "each way of leaving asks first, just if there's work to lose" {
  set_time_limit(3m)
  (stage, exit) = (each(Stage.all), each(Exit.all))
  tab = if stage == :demonstration { open_tab("/") } else { start() }
  match stage {
    :demonstration | :untouched => {}
    :ran_about => set_off(tab)
    :carved => carve_an_arc(tab)
    :staked | :pulled => tab.click("Drop stake")
    :all_staked | :judged => botch(tab)
  }

  if stage == :pulled { tab.press("z") }
  if stage == :judged { tab.click("Call farmers") }
  if exit == :village { tab.click("Survey Iunu") } else { tab.reload() }
  asks = stage is :carved | :staked | :pulled | :all_staked
  expect tab.count(role(:dialog)) == if asks and exit == :village { 1 } else { 0 }
  expect tab.browser_messages() == if asks and exit == :reload { ["Leave site?"] } else { [] }
}

test "leaving a survey half done asks first" {
  tab = start()
  tab.click("Drop stake")
  tab.click("Survey Iunu")
  tab.click("Stay")
  expect tab.is_visible("Corner 2 of 2") and tab.is_focused(map())
  tab.click("Survey Iunu")
  tab.click("Leave")
  expect tab.is_visible("Corner 1 of 10")
}

test "leaving asks first if a stake is waiting to be put back, and it's still there if she stays" {
  tab = start()
  tab.click("Drop stake")
  stake = position_of_post(tab, stake_1)
  tab.press("z")
  tab.click("Survey Nekhen")
  expect tab.count(role(:dialog)) == 1
  tab.click("Stay")
  tab.press("x")
  expect position_of_post(tab, stake_1) == stake
}

test "a slip onto a village's button doesn't wipe the first corner's arcs" {
  set_time_limit(3m)
  tab = start()
  carve_an_arc(tab)
  tab.click("Survey Abu")
  expect tab.count(css(".groove")) == 1
}

test "a half-done friendly is asked about before it's left" {
  set_time_limit(3m)
  tab = open(the_link)
  tab.click("Drop stake")
  tab.click("Survey Iunu")
  tab.click("Stay")
  expect tab.is_visible("Corner 2 of 2") and says_friendly(tab) and tab.address() == the_link
  if each(false, true) {
    tab.reload()
    expect tab.browser_messages() == ["Leave site?"]
  } else {
    tab.click("Survey Iunu")
    tab.click("Leave")
    expect shows(tab, :iunu, 3) and tab.address() == "/" and tab.browser_messages() == []
  }
}

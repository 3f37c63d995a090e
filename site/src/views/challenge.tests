import test_tabs { css, open_tab, wait }
import ../helpers { eye_stone, follow }
import ../playing { botch, challenge_from, hook, in_abu, open, run_to, set_off, start, the_link }
import ../reading { expect_stakes, map, position_of_post, stakes_in_abu }

with test_tabs

test "a first survey becomes a challenge, and the rival of its own rematch" {
  set_time_limit(3m)
  tab = start()
  set_off(tab)
  hook(tab, eye_stone)
  tab.click("Lock at knot 11")
  tab.key_down("down")
  wait(2s)
  tab.key_up("down")
  tab.click("Let go")
  run_to(tab, 5.0, 14.0)
  tab.click("Drop stake")
  wait(2s)
  run_to(tab, 20.0, 16.0)
  tab.click("Drop stake")
  tab.press("z")
  wait(5s)
  run_to(tab, 13.0, 12.6)
  tab.click("Drop stake")
  wait(3s)
  tab.click("Call farmers")
  expect tab.texts(css(".flood, .time")) == ["It took 0:31.", "Abu, flood 3"]
  expect tab.texts(css(".misses td")) == ["Stake 1", "0.1", "Stake 2", "1.0"]
  expect tab.count(css(".winner, .rival-fields, .legend .rival")) == 0
    and tab.count(css(".furrow")) > 0
  address = challenge_from(tab)
  expect address.starts_with("/?flood=abu-3&rival=")
  expect_stakes(tab, address, [12, 31])

  tab.click("Rematch")
  wait(2s)
  race: List<Text> = [
    "A friendly against two scarabs in 0:31.",
    "By 0:00 the rival had 0 stakes in.",
  ]
  expect tab.texts(css(".friendly p"))[..2] == race
  expect tab.count(css(".furrow")) == 0 and stakes_in_abu(tab) == 0 and tab.is_focused(map())
  expect 4.all_below(i => position_of_post(tab, i).distance_to(in_abu(i)) < 0.001)
  expect open_tab(address, browser: "a friend's").texts(css(".friendly p"))[..2] == race
}

test "a rematch keeps the link's rival, and a challenge has her own stakes and times" {
  set_time_limit(3m)
  tab = open(the_link)
  for _ in 0..2 {
    botch(tab)
    tab.click("Call farmers")
    expect_stakes(tab, challenge_from(tab), [0, 0])
    tab.click("Rematch")
    expect tab.texts(css(".friendly p"))[0] == "A friendly against two scarabs in 0:31."
  }
}

test "a new flood's number brings a friend to the same land" {
  set_time_limit(3m)
  tab = open("/")
  tab.store(:local, "progress", `{"bests":{"abu":{"scarabs":1,"seconds":64}}}`)
  tab.click("Survey Abu")
  botch(tab)
  tab.click("Call farmers")
  address = challenge_from(tab)
  number = follow(address)?.flood.number else panic("the link is damaged")
  expect number != 3 and tab.texts(css(".flood")) == ["Abu, flood {number}"]
  friend = open_tab(address, browser: "a friend's")
  expect 4.all_below(i => position_of_post(friend, i) == position_of_post(tab, i))
}

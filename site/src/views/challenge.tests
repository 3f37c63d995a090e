import test_tabs { BrowserTab, css, open_tab, role, wait }
import ../helpers { follow }
import ../playing {
  abu, botch, hook, map, open, position_of, run_to, set_off, stake_and_finish, start, surveyor,
  the_link,
}

with test_tabs

// Presses the button, and gives the path and query of the link that's copied.
fn challenge_from(tab: BrowserTab) -> Text {
  expect tab.count(role(:field)) == 0
  tab.click("Challenge a friend")
  copied = tab.copied() else panic("nothing was copied")
  expect tab.value("Your link") == copied and tab.is_visible("The link is copied.")
  (origin, some(rest)) = copied.cut_text("/?") else panic("it has no query")
  expect origin.starts_with("http")
  "/?{rest}"
}

// The link holds the stakes that are on the map, at these times.
fn expect_stakes(tab: BrowserTab, address: Str, times: [Int]) {
  stakes = follow(address)?.rival else panic("it has no rival")
  expect stakes.map(stake => stake.seconds) == times
  for i, stake in stakes {
    expect position_of(tab, ".post-{4 + i}").distance_to(stake.spot.position()) < 0.001
  }
}

test "a first survey becomes a challenge, and the rival of its own rematch" {
  set_time_limit(3m)
  tab = start()
  set_off(tab)
  hook(tab, 3)
  tab.click("Lock at knot 11")
  tab.key_down("down")
  wait(2s)
  tab.key_up("down")
  tab.click("Let go")
  run_to(tab, 5.0, 14.0)
  tab.click("Drop stake")
  wait(2s)
  run_to(tab, 20.0, 16.0)
  tab.click("Drop stake")
  tab.press("z")
  wait(5s)
  run_to(tab, 13.0, 12.6)
  tab.click("Drop stake")
  wait(3s)
  tab.click("Call farmers")
  expect tab.texts(css(".flood, .time")) == ["It took 0:31.", "Abu, flood 3"]
  expect tab.texts(css(".misses td")) == ["Stake 1", "0.1", "Stake 2", "1.0"]
  expect tab.count(css(".winner, .rival-fields, .legend .rival")) == 0
    and tab.count(css(".furrow")) > 0
  address = challenge_from(tab)
  expect address.starts_with("/?flood=abu-3&rival=")
  expect_stakes(tab, address, [12, 31])

  tab.click("Rematch")
  wait(2s)
  race: List<Text> = [
    "A friendly against two scarabs in 0:31.",
    "By 0:00 the rival had 0 stakes in.",
  ]
  expect tab.texts(css(".friendly p"))[..2] == race
  expect tab.count(css(".furrow")) == 0 and tab.count(css(".post")) == 4 and tab.is_focused(map())
  expect 4.all_below(i => position_of(tab, ".post-{i}").distance_to(abu()[i]) < 0.001)
  expect open_tab(address, browser: "a friend's").texts(css(".friendly p"))[..2] == race
}

test "a rematch keeps the link's rival, and a challenge has her own stakes and times" {
  set_time_limit(3m)
  tab = open(the_link)
  for _ in 0..2 {
    botch(tab)
    tab.click("Call farmers")
    expect_stakes(tab, challenge_from(tab), [0, 0])
    tab.click("Rematch")
    expect tab.texts(css(".friendly p"))[0] == "A friendly against two scarabs in 0:31."
  }
}

test "a rematch that beats her best doesn't replace it, or its own rival" {
  set_time_limit(3m)
  tab = start()
  botch(tab)
  tab.click("Call farmers")
  tab.click("Rematch")
  stake_and_finish(tab, abu()[4..])
  expect tab.texts(css(".winner")) == ["You win on scarabs."]
  expect tab.stored(:local, "progress") == `{"bests":{"abu":{"scarabs":0,"seconds":0}}}`
  tab.click("Rematch")
  expect tab.texts(css(".friendly p"))[0] == "A friendly against no scarabs in 0:00."
}

test "a new flood's number brings a friend to the same land" {
  set_time_limit(3m)
  tab = open("/")
  tab.store(:local, "progress", `{"bests":{"abu":{"scarabs":1,"seconds":64}}}`)
  tab.click("Survey Abu")
  botch(tab)
  tab.click("Call farmers")
  address = challenge_from(tab)
  number = follow(address)?.flood.number else panic("the link is damaged")
  expect number != 3 and tab.texts(css(".flood")) == ["Abu, flood {number}"]
  friend = open_tab(address, browser: "a friend's")
  expect 4.all_below(i => position_of(friend, ".post-{i}") == position_of(tab, ".post-{i}"))
}

fn start_with_a_stake_at_12_seconds() -> BrowserTab {
  tab = start()
  set_off(tab)
  run_to(tab, 5.0, 14.0)
  wait(6s)
  tab.press("enter")
  tab
}

// The verdict is two scarabs for 8.3 lost, and its link has the stakes at these times.
fn expect_fair_survey(tab: BrowserTab, first: Int, last: Int) {
  tab.click("Call farmers")
  expect tab.name_of(css("aside .scarabs")) == "2 of 3 scarabs"
  expect tab.texts(css(".total"))[0].starts_with("8.3 square knots lost in all.")
  expect tab.texts(css(".time")) == ["It took 0:{last}."]
  expect_stakes(tab, challenge_from(tab), [first, last])
}

test "a stake that's put back from afar is in the link at the time that it went back" {
  set_time_limit(3m)
  tab = start_with_a_stake_at_12_seconds()
  stake = position_of(tab, ".post-4")
  run_to(tab, 10.0, 10.0)
  wait(2s)
  tab.press("z")
  wait(3s)
  feet = surveyor(tab)
  for _ in 0..2 {
    tab.press("x")
    expect position_of(tab, ".post-4") == stake and tab.is_visible("Corner 2 of 2")
    expect surveyor(tab) == feet and tab.count(css(".rope")) == 0
  }

  run_to(tab, 13.0, 12.6)
  wait(2s)
  tab.press("enter")
  wait(1s)
  expect_fair_survey(tab, 23, 31)
}

test "the clock stops when the last stake is put back" {
  set_time_limit(3m)
  tab = start_with_a_stake_at_12_seconds()
  run_to(tab, 13.0, 12.6)
  wait(13s)
  tab.press("enter")
  for _ in 0..2 { tab.press("z") }
  wait(9s)
  tab.press("x")
  expect tab.is_visible("Corner 2 of 2")
  wait(2s)
  tab.press("x")
  wait(5s)
  expect_fair_survey(tab, 40, 42)
}

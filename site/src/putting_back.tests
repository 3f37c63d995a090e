// Putting a stake back, on the page: its controls, her rope, and then the clock and the race.
import test_tabs { BrowserTab, css, wait }
import ./helpers { ankh_stone, stake_1, stake_2, water_stone }
import ./playing { botch, challenge_from, hook, in_abu, open, run_to, set_off, start, the_link }
import ./reading {
  corners_in, drawn, expect_ring, expect_rope, expect_stakes, map, position_of_post, post_selector,
  race_lines, stakes_in_abu, surveyor,
}

with test_tabs

const put_back = "Put the stake back"

test "each press of X or its button puts one stake back, and a held X no more" {
  tab = start()
  botch(tab)
  stakes = [position_of_post(tab, stake_1), position_of_post(tab, stake_2)]
  for _ in 0..2 { tab.press("z") }
  tab.key_down("x")
  tab.key_repeat("x")
  tab.key_up("x")
  expect stakes_in_abu(tab) == 1
  if each(false, true) { tab.tap(put_back) } else { tab.click(put_back) }
  expect [position_of_post(tab, stake_1), position_of_post(tab, stake_2)] == stakes
  expect tab.is_disabled(put_back) and tab.is_focused(map())
}

test "a new stake leaves nothing to put back, but a refused one doesn't" {
  set_time_limit(3m)
  tab = start()
  expect tab.is_disabled(put_back)
  for (x, y) in [(5.0, 14.0), (13.0, 12.6)] {
    run_to(tab, x, y)
    tab.press("enter")
  }

  stake = position_of_post(tab, stake_1)
  for _ in 0..2 { tab.press("z") }
  run_to(tab, in_abu(ankh_stone).x, in_abu(ankh_stone).y + 0.5)
  tab.press("enter")
  expect stakes_in_abu(tab) == 0 and tab.is_enabled(put_back)
  tab.press("x")
  expect stakes_in_abu(tab) == 1 and position_of_post(tab, stake_1) == stake

  tab.press("z")
  run_to(tab, 5.0, 13.5)
  tab.press("enter")
  expect tab.is_disabled(put_back)
  tab.press("x")
  expect stakes_in_abu(tab) == 1 and position_of_post(tab, stake_1) == surveyor(tab)
}

test "another survey has nothing to put back" {
  tab = start()
  tab.press("enter")
  tab.press("z")
  expect tab.is_enabled(put_back)
  tab.click("Survey Nekhen")
  tab.click("Leave")
  posts = tab.count(css(".post"))
  expect tab.is_disabled(put_back)
  tab.press("x")
  expect tab.is_visible("Corner 1 of 4") and tab.count(css(".post")) == posts
}

// Drops stake 1 at (5, 14) and hooks it. If it's to be locked, she carves an arc of 8 knots. She
// comes to rest at (10, 12).
fn swing_from_stake(tab: BrowserTab, is_locked: Bool) {
  run_to(tab, 5.0, 14.0)
  tab.press("enter")
  tab.press("space")
  if is_locked {
    tab.click("Lock at knot 8")
    for y in [16.0, 14.0] { run_to(tab, 15.0, y) }
  }

  run_to(tab, 10.0, 12.0)
}

test "a locked rope comes back with its stake, and the swing goes on" {
  set_time_limit(3m)
  tab = start()
  swing_from_stake(tab, true)
  (stake, arc) = (position_of_post(tab, stake_1), drawn(tab, ".groove", "d"))
  tab.press("z")
  expect tab.count(css("{post_selector(stake_1)}, .rope, .groove")) == 0
  feet = surveyor(tab)
  tab.press("x")
  expect surveyor(tab) == feet and position_of_post(tab, stake_1) == stake
  _ = expect_rope(tab, stake, 8)
  expect_ring(tab, stake, 8)
  expect drawn(tab, ".groove", "d") == arc

  run_to(tab, 15.0, 14.0)
  run_to(tab, 14.0, 9.0)
  longer = corners_in(drawn(tab, ".groove", "d"))
  expect longer.all(point => point.distance_to(stake).is_near(8.0, 0.002))
  expect longer[0].y < corners_in(arc)[0].y - 1.0
}

test "once she has hooked a stone, the stake comes back alone, even if she has let go again" {
  set_time_limit(3m)
  lets_go = each(false, true)
  tab = start()
  swing_from_stake(tab, true)
  stake = position_of_post(tab, stake_1)
  tab.press("z")
  hook(tab, ankh_stone)
  run_to(tab, 10.0, 12.0)
  if lets_go {
    for label in ["Lock", "Let go"] { tab.click(label) }
  }

  tab.press("x")
  expect position_of_post(tab, stake_1) == stake
  if lets_go {
    expect tab.count(css(".rope")) == 0
  } else {
    _ = expect_rope(tab, in_abu(ankh_stone), 8)
    expect tab.texts(css(".count")) == ["8"] and tab.is_enabled("Lock")
  }
}

test "setting off for a stone isn't yet hooking it, so X ends the run and gives the rope back" {
  set_time_limit(3m)
  tab = start()
  swing_from_stake(tab, true)
  (stake, stood) = (position_of_post(tab, stake_1), surveyor(tab))
  tab.press("z")
  tab.point_at(map(), in_abu(water_stone).x, in_abu(water_stone).y - 0.5)
  tab.pointer_down()
  tab.pointer_up()
  wait(100ms)
  tab.press("x")
  wait(4s)
  expect 0.0 < surveyor(tab).distance_to(stood) < 1.0
  expect_ring(tab, stake, 8)
  expect tab.texts(css(".knot[aria-pressed=true]")) == ["8"]
}

test "a running rope comes back running" {
  set_time_limit(3m)
  tab = start()
  swing_from_stake(tab, false)
  tab.press("z")
  tab.press("x")
  _ = expect_rope(tab, position_of_post(tab, stake_1), 6)
  expect tab.texts(css(".count")) == ["6"] and tab.is_enabled("Lock")
}

test "a rope on a stone stays there, while a stake is pulled up and put back" {
  set_time_limit(3m)
  tab = start()
  swing_from_stake(tab, false)
  hook(tab, ankh_stone)
  tab.click("Lock at knot 12")
  for (key, stakes) in [("z", 0), ("x", 1)] {
    tab.press(key)
    expect stakes_in_abu(tab) == stakes
    expect_ring(tab, in_abu(ankh_stone), 12)
  }
}

test "if she skids off the ring before the stake is back, its knot hauls her in again" {
  set_time_limit(3m)
  tab = start()
  swing_from_stake(tab, true)
  stake = position_of_post(tab, stake_1)
  tab.press("z")
  run_to(tab, 14.5, 14.0)
  feet = surveyor(tab)
  tab.press("x")
  expect surveyor(tab) == feet and tab.is_enabled("Lock")
  _ = expect_rope(tab, stake, 10)
  expect tab.texts(css(".count")) == ["10"]
  tab.click("Lock at knot 8")
  expect surveyor(tab).distance_to(stake).is_near(8.0, 0.002)
}

test "from beyond the rope's end, the stake comes back alone and she stays where she is" {
  set_time_limit(3m)
  tab = start()
  swing_from_stake(tab, true)
  tab.press("z")
  run_to(tab, 20.0, 14.0)
  feet = surveyor(tab)
  tab.press("x")
  expect surveyor(tab) == feet
    and tab.count(css(post_selector(stake_1))) == 1
    and tab.count(css(".rope")) == 0
}

fn start_with_a_stake_at_12_seconds() -> BrowserTab {
  tab = start()
  set_off(tab)
  run_to(tab, 5.0, 14.0)
  wait(6s)
  tab.press("enter")
  tab
}

// The verdict is two scarabs for 8.3 lost, and its link has the stakes at these times.
fn expect_fair_survey(tab: BrowserTab, first: Int, last: Int) {
  tab.click("Call farmers")
  expect tab.name_of(css("aside .scarabs")) == "2 of 3 scarabs"
  expect tab.texts(css(".total"))[0].starts_with("8.3 square knots lost in all.")
  expect tab.texts(css(".time")) == ["It took 0:{last}."]
  expect_stakes(tab, challenge_from(tab), [first, last])
}

test "a stake that's put back from afar is in the link at the time that it went back" {
  set_time_limit(3m)
  tab = start_with_a_stake_at_12_seconds()
  stake = position_of_post(tab, stake_1)
  run_to(tab, 10.0, 10.0)
  wait(2s)
  tab.press("z")
  wait(3s)
  feet = surveyor(tab)
  for _ in 0..2 {
    tab.press("x")
    expect position_of_post(tab, stake_1) == stake and tab.is_visible("Corner 2 of 2")
    expect surveyor(tab) == feet and tab.count(css(".rope")) == 0
  }

  run_to(tab, 13.0, 12.6)
  wait(2s)
  tab.press("enter")
  wait(1s)
  expect_fair_survey(tab, 23, 31)
}

test "the clock stops when the last stake is put back" {
  set_time_limit(3m)
  tab = start_with_a_stake_at_12_seconds()
  run_to(tab, 13.0, 12.6)
  wait(13s)
  tab.press("enter")
  for _ in 0..2 { tab.press("z") }
  wait(9s)
  tab.press("x")
  expect tab.is_visible("Corner 2 of 2")
  wait(2s)
  tab.press("x")
  wait(5s)
  expect_fair_survey(tab, 40, 42)
}

test "a stake that's put back is raced from that moment" {
  set_time_limit(3m)
  tab = open(the_link)
  set_off(tab)
  run_to(tab, 5.0, 14.0)
  wait(3s)
  tab.click("Drop stake")
  expect race_lines(tab)[2] == "Your stake 1 was 3 seconds ahead."
  tab.click("Pull up the last stake")
  wait(5s)
  tab.click("Put the stake back")
  expect race_lines(tab)[1..]
    == ["By 0:14 the rival had 1 stake in.", "Your stake 1 was 2 seconds behind."]
}

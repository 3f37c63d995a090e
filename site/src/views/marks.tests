import test_tabs { BrowserTab, css, wait }
import ../playing {
  abu, corners_in, drawn, hook, map, numbers_after, position_of, run_to, seen_at, start, surveyor,
}

with test_tabs

// Her arms meet 25 units above her feet, in a figure that's scaled and leans. The shadow at her
// feet is 18 units wide, which gives the scale after every style.
fn drawn_hands(tab: BrowserTab) -> Vector {
  scale = tab.bounding_box(css(".footing")).width / tab.bounding_box(map()).width * 32.0 / 18.0
  lean = numbers_after("rotate(", drawn(tab, ".surveyor .footing + g", "transform"))[0].to_radians()
  surveyor(tab) + Vector { x: lean.sin(), y: -lean.cos() } * (25.0 * scale)
}

// Checks the rope, its shadow and its knots, and returns how far its middle hangs below its ends'.
fn expect_rope(tab: BrowserTab, anchor: Vector, knots: Int) -> F64 {
  [first, bend, last] = corners_in(drawn(tab, ".rope", "d")) else panic("a rope is one curve")
  expect first.distance_to(anchor) < 0.002 and last.distance_to(drawn_hands(tab)) < 0.005
  expect bend.x.is_near((first.x + last.x) / 2.0, 0.002)
  expect drawn(tab, ".twist", "d") == drawn(tab, ".rope", "d")

  shadow = corners_in(drawn(tab, ".rope-shadow", "d"))
  expect shadow[0] == first and shadow[2] == surveyor(tab)

  // The knots are evenly spaced along it, and the last is in her hands.
  seen = seen_at(tab, ".rope-knot")
  expect seen.size == knots
  for i, knot in seen {
    share = F64(i + 1) / F64(knots)
    (near, far) = (first + (bend - first) * share, bend + (last - bend) * share)
    expect knot.distance_to(near + (far - near) * share) < 0.01
  }

  (bend.y - (first.y + last.y) / 2.0) / 2.0
}

fn expect_ring(tab: BrowserTab, anchor: Vector, knots: Int) {
  expect drawn(tab, ".reach", "r") == "{knots}"
  expect seen_at(tab, ".reach")[0].distance_to(anchor) < 0.01
}

test "the rope runs from its stone to her hands, and the dotted ring is where it stops her" {
  set_time_limit(3m)
  tab = start()
  stone = abu()[3]
  hook(tab, 3)
  run_to(tab, stone.x + 4.4, stone.y + 3.3)
  _ = expect_rope(tab, stone, 6)
  expect tab.count(css(".reach")) == 0

  // It sags while it has a knot or two to spare, and is straight once she leans on it.
  tab.click("Lock at knot 7")
  expect expect_rope(tab, stone, 7) > 0.5
  expect_ring(tab, stone, 7)
  run_to(tab, stone.x + 8.0, stone.y + 6.0)
  expect expect_rope(tab, stone, 7).abs() < 0.01
  expect_ring(tab, stone, 7)
  expect surveyor(tab).distance_to(stone).is_near(7.0, 0.002)

  tab.click("Let go")
  expect tab.count(css(".rope, .twist, .rope-shadow, .rope-knot, .reach")) == 0
}

test "a rope on a stake starts where she put it, and goes when it's pulled up" {
  set_time_limit(3m)
  tab = start()
  run_to(tab, 15.0, 8.0)
  stake = surveyor(tab)
  tab.click("Drop stake")
  tab.click("Hook")
  tab.click("Lock at knot 3")
  run_to(tab, 11.0, 5.0)
  expect expect_rope(tab, stake, 3).abs() < 0.01
  expect_ring(tab, stake, 3)

  tab.press("z")
  expect tab.count(css(".rope, .reach")) == 0
}

test "on a phone, where she's drawn larger, the rope still ends in her hands" {
  set_time_limit(3m)
  tab = start()
  tab.resize(390, 800)
  hook(tab, 3)
  run_to(tab, abu()[3].x + 4.4, abu()[3].y + 3.3)
  _ = expect_rope(tab, abu()[3], 6)
  expect drawn_hands(tab).distance_to(surveyor(tab)).is_near(0.9 * 1.5, 0.005)
}

test "at any size, wherever she is, she holds the rope and its count is on the map" {
  set_time_limit(4m)
  tab = start()
  hook(tab, 3)
  tab.click("Lock at knot 9")
  for y in [0.0, 2.6, 3.0, 9.0] {
    run_to(tab, 12.0, y)

    // The map is just under 560 pixels wide in the second, and just over in the third.
    for width in [360, 575, 578, 1280] {
      tab.resize(width, 800)
      wait(200ms)
      _ = expect_rope(tab, abu()[3], 9)
      expect tab.bounding_box(css(".count")).y >= tab.bounding_box(map()).y
    }
  }
}

// Drops stake 1 at (5, 14) and hooks it. If it's to be locked, she carves an arc of 8 knots. She
// comes to rest at (10, 12).
fn swing_from_stake(tab: BrowserTab, is_locked: Bool) {
  run_to(tab, 5.0, 14.0)
  tab.press("enter")
  tab.press("space")
  if is_locked {
    tab.click("Lock at knot 8")
    for y in [16.0, 14.0] { run_to(tab, 15.0, y) }
  }

  run_to(tab, 10.0, 12.0)
}

test "a locked rope comes back with its stake, and the swing goes on" {
  set_time_limit(3m)
  tab = start()
  swing_from_stake(tab, true)
  (stake, arc) = (position_of(tab, ".post-4"), drawn(tab, ".groove", "d"))
  tab.press("z")
  expect tab.count(css(".post-4, .rope, .groove")) == 0
  feet = surveyor(tab)
  tab.press("x")
  expect surveyor(tab) == feet and position_of(tab, ".post-4") == stake
  _ = expect_rope(tab, stake, 8)
  expect_ring(tab, stake, 8)
  expect drawn(tab, ".groove", "d") == arc

  run_to(tab, 15.0, 14.0)
  run_to(tab, 14.0, 9.0)
  longer = corners_in(drawn(tab, ".groove", "d"))
  expect longer.all(point => point.distance_to(stake).is_near(8.0, 0.002))
  expect longer[0].y < corners_in(arc)[0].y - 1.0
}

test "once she has hooked a stone, the stake comes back alone, even if she has let go again" {
  set_time_limit(3m)
  lets_go = each(false, true)
  tab = start()
  swing_from_stake(tab, true)
  stake = position_of(tab, ".post-4")
  tab.press("z")
  hook(tab, 2)
  run_to(tab, 10.0, 12.0)
  if lets_go {
    for label in ["Lock", "Let go"] { tab.click(label) }
  }

  tab.press("x")
  expect position_of(tab, ".post-4") == stake
  if lets_go {
    expect tab.count(css(".rope")) == 0
  } else {
    _ = expect_rope(tab, abu()[2], 8)
    expect tab.texts(css(".count")) == ["8"] and tab.is_enabled("Lock")
  }
}

test "setting off for a stone isn't yet hooking it, so X ends the run and gives the rope back" {
  set_time_limit(3m)
  tab = start()
  swing_from_stake(tab, true)
  (stake, stood) = (position_of(tab, ".post-4"), surveyor(tab))
  tab.press("z")
  tab.point_at(map(), abu()[1].x, abu()[1].y - 0.5)
  tab.pointer_down()
  tab.pointer_up()
  wait(100ms)
  tab.press("x")
  wait(4s)
  expect 0.0 < surveyor(tab).distance_to(stood) < 1.0
  expect_ring(tab, stake, 8)
  expect tab.texts(css(".knot[aria-pressed=true]")) == ["8"]
}

test "a running rope comes back running" {
  set_time_limit(3m)
  tab = start()
  swing_from_stake(tab, false)
  tab.press("z")
  tab.press("x")
  _ = expect_rope(tab, position_of(tab, ".post-4"), 6)
  expect tab.texts(css(".count")) == ["6"] and tab.is_enabled("Lock")
}

test "a rope on a stone stays there, while a stake is pulled up and put back" {
  set_time_limit(3m)
  tab = start()
  swing_from_stake(tab, false)
  hook(tab, 2)
  tab.click("Lock at knot 12")
  for (key, posts) in [("z", 4), ("x", 5)] {
    tab.press(key)
    expect tab.count(css(".post")) == posts
    expect_ring(tab, abu()[2], 12)
  }
}

test "if she skids off the ring before the stake is back, its knot hauls her in again" {
  set_time_limit(3m)
  tab = start()
  swing_from_stake(tab, true)
  stake = position_of(tab, ".post-4")
  tab.press("z")
  run_to(tab, 14.5, 14.0)
  feet = surveyor(tab)
  tab.press("x")
  expect surveyor(tab) == feet and tab.is_enabled("Lock")
  _ = expect_rope(tab, stake, 10)
  expect tab.texts(css(".count")) == ["10"]
  tab.click("Lock at knot 8")
  expect surveyor(tab).distance_to(stake).is_near(8.0, 0.002)
}

test "from beyond the rope's end, the stake comes back alone and she stays where she is" {
  set_time_limit(3m)
  tab = start()
  swing_from_stake(tab, true)
  tab.press("z")
  run_to(tab, 20.0, 14.0)
  feet = surveyor(tab)
  tab.press("x")
  expect surveyor(tab) == feet and tab.count(css(".post-4")) == 1 and tab.count(css(".rope")) == 0
}

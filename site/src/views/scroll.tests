import test_tabs { BrowserTab, css, wait }
import ../helpers { iunu_flood, lost_corners, stones_of }
import ../playing { open_in_window, open_iunu, stake_on_the_run, start }
import ../reading { drawn, position_of_post, post_selector }

with test_tabs

test "the record shows each corner's distances in turn" {
  tab = start()
  expect tab.texts(css(".measures span"))
    == ["11 knots from the Eye stone", "12 knots from the Ankh stone"]
  expect tab.has_text(css(".advice"), "Hook the rope on the Eye stone.")
  tab.click("Drop stake")
  expect tab.is_visible("Corner 2 of 2")
  expect tab.texts(css(".measures span")) == ["8 knots from stake 1", "14 knots from the Eye stone"]
  tab.click("Hook")
  expect tab.texts(css(".hooked span")) == ["8 knots from stake 1"]
  expect tab.has_text(css(".advice"), "lock the rope at 8 knots")
}

test "all of Iunu's distances are shown, each on the landmark that it was measured from" {
  set_time_limit(3m)
  estate = iunu_flood.estate()
  corners = lost_corners(estate)
  expect corners.any(corner => corner.clues.size == 3)
  names = ["Sun", "Water", "Ankh", "Eye", "Moon"].map(sign => "the {sign} stone")
    + List.filled_by(10, i => "stake {i + 1}")

  tab = open_iunu()
  for i, stone in stones_of(estate) {
    expect position_of_post(tab, i).distance_to(stone.position()) < 0.001
  }

  for corner in corners {
    expect tab.texts(css(".measures span"))
      == corner.clues.map(clue => "{clue.knots} knots from {names[clue.from]}")
    expect tab.count(css(".distance")) == corner.clues.size
    for index, clue in corner.clues {
      (post, line) = (post_selector(clue.from), ".measures .measure-{index}")
      expect tab.texts(css("{post} .distance.measure-{index}")) == ["{clue.knots}"]
      if clue.from < 5 {
        expect drawn(tab, "{line} .sign", "d") == drawn(tab, "{post} .sign", "d")
      } else {
        expect tab.texts(css("{post} .pennant + text, {line} .pennant + text"))
          == List.filled(2, "{clue.from - 4}")
      }
    }

    stake_on_the_run(tab)
  }

  expect tab.is_visible("Every corner is staked")
}

fn expect_in_view(tab: BrowserTab, selector: Str) {
  box = tab.bounding_box(css(selector))
  expect box.y >= 0.0 and box.y + box.height <= 375.0 and box.x + box.width <= 667.0
}

test "at 667 by 375 the advice and the race can be read without scrolling, even at their longest" {
  set_time_limit(3m)
  corners = lost_corners(iunu_flood.estate())
  rival = corners.map(corner => "{corner.spot.x}-{corner.spot.y}-1000000").join("-")
  tab = open_in_window("/?flood=iunu-3&rival={rival}", 667, 375)
  var has_seen_longest = false
  for _ in corners {
    for part in [".advice", ".friendly", "#map", ".dock"] { expect_in_view(tab, part) }
    if tab.count(css(".measures li")) == 3 and tab.has_text(css(".advice"), "don't agree") {
      has_seen_longest = true
    }

    stake_on_the_run(tab)
  }

  expect has_seen_longest
  for part in [".advice", ".friendly"] { expect_in_view(tab, part) }

  // These buttons are far down the verdict.
  wait(1s)
  tab.click("Call farmers")
  tab.click("Challenge a friend")
  expect_in_view(tab, "#link")
  tab.click(each("Rematch", "Flood it again"))
  for part in ["aside h2", ".advice", "#map", ".dock"] { expect_in_view(tab, part) }
}

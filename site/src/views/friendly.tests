import test_tabs { BoundingBox, BrowserTab, css, wait }
import ../playing { abu_landmarks, open, run_to, set_off, the_link }
import ../reading { corners_in, drawn, race_lines }
import ../vector { Vector }

with test_tabs

test "the race follows the clock, and her latest standing stake" {
  set_time_limit(3m)
  tab = open(the_link)
  against = "A friendly against two scarabs in 0:31."
  expect race_lines(tab) == [against, "By 0:00 the rival had 0 stakes in."]
  set_off(tab)
  wait(9s)
  tab.click("Drop stake")
  expect race_lines(tab)[1..]
    == ["By 0:09 the rival had 0 stakes in.", "Your stake 1 was 3 seconds ahead."]
  wait(2s)
  tab.press("z")
  expect race_lines(tab) == [against, "By 0:11 the rival had 0 stakes in."]
  wait(1s)
  tab.click("Drop stake")
  expect race_lines(tab)[1..] == ["By 0:12 the rival had 1 stake in.", "Your stake 1 was level."]
  tab.press("z")
  wait(2s)
  tab.click("Drop stake")
  tab.key_down("down")
  wait(16s)
  expect race_lines(tab)[1..]
    == ["By 0:30 the rival had 1 stake in.", "Your stake 1 was 2 seconds behind."]
  wait(1s)
  expect race_lines(tab)[1] == "By 0:31 the rival had 2 stakes in."
  wait(1s)
  tab.click("Drop stake")
  wait(5s)
  expect race_lines(tab)
    == [against, "By 0:32 the rival had 2 stakes in.", "Your stake 2 was 1 second behind."]
  tab.press("z")
  expect race_lines(tab)[1..]
    == ["By 0:37 the rival had 2 stakes in.", "Your stake 1 was 2 seconds behind."]
}

// All the words on the page, and where everything on the map and the papyrus is drawn.
data Look { screen: Text, words: List<Text>, boxes: List<BoundingBox> }

fn look_at(tab: BrowserTab) -> Look {
  everything = css("#map *, aside :not(.keys-only)")
  Look {
    screen: tab.screen().replace(tab.address(), ""),
    words: tab.texts(everything),
    boxes: tab.bounding_boxes(everything),
  }
}

test "until the farmers are called, rivals who staked other places look just the same" {
  set_time_limit(3m)
  looks = [the_link, the_link.replace("126000", "128000")].map(address => {
    tab = open(address)
    tab.set_reduced_motion(true)
    var seen: List<Look> = [look_at(tab)]
    set_off(tab)
    for (x, y) in [(5.0, 14.0), (13.0, 12.6)] {
      wait(10s)
      run_to(tab, x, y)
      seen.push(look_at(tab))
      tab.click("Drop stake")
      seen.push(look_at(tab))
    }

    expect race_lines(tab)[1] == "By 0:32 the rival had 2 stakes in."
    tab.close()
    seen
  })

  expect looks[0] == looks[1]
}

// Puts stake 1 at (5, 14) at 0:06, and stake 2 at (13, y) at this second, and calls the farmers.
fn finish_at(tab: BrowserTab, y: F64, second: Int) {
  set_off(tab)
  run_to(tab, 5.0, 14.0)
  tab.click("Drop stake")
  run_to(tab, 13.0, y)
  wait(1s * (second - 12))
  tab.click("Drop stake")
  wait(1s)
  tab.click("Call farmers")
}

test "the papyrus says who won, and on which count" {
  set_time_limit(3m)
  (y, second, words) = each(
    (12.8, 32, "The rival wins on time."),
    (12.8, 31, "You win on ground lost."),
    (12.6, 31, "It's a draw."),
    (12.5, 30, "You win on time."),
    (12.5, 31, "The rival wins on ground lost."),
    (10.0, 12, "The rival wins on scarabs."),
  )
  tab = open(the_link)
  finish_at(tab, y, second)
  expect tab.texts(css(".time, .winner")) == ["It took 0:{second}.", words]
}

test "the verdict sets the rival's figures and boundaries beside hers, and the farmers speak of hers" {
  set_time_limit(3m)
  tab = open(the_link)
  expect tab.count(css(".rival-fields")) == 0
  finish_at(tab, 13.6, 50)
  expect tab.name_of(css("aside .scarabs")) == "3 of 3 scarabs, and the sun"
  expect tab.texts(css(".winner, .winner + p"))
    == ["You win on scarabs.", "The rival earned two scarabs in 0:31, with 8.3 lost."]
  expect tab.texts(css(".misses :is(th, td)"))
    == ["Knots off", "Yours", "Rival's", "Stake 1", "0.1", "0.1", "Stake 2", "0.0", "1.0"]
  expect tab.texts(css(".mood"))
    == ["Nebet is delighted", "Paneb is delighted", "The goatherd is delighted"]
  expect tab.texts(css(".legend span"))
    == ["The true fields", "Your boundaries", "The rival's boundaries", "Ground lost"]

  [sun, water, ankh, eye, _, _] = abu_landmarks() else panic("Abu has six landmarks")
  (west, middle) = (Vector { x: 5.0, y: 14.0 }, Vector { x: 13.0, y: 12.6 })
  outline = corners_in(drawn(tab, ".rival-fields", "d"))
  expect outline.size == 8
  for i, corner in [eye, ankh, middle, west, ankh, sun, water, middle] {
    expect outline[i].distance_to(corner) < 0.001
  }
}

import test_tabs { css }
import ../offcuts { area_of }
import ../playing { abu, corners_in, drawn, stake_and_finish, start }

with test_tabs

test "stakes on the true corners delight everyone" {
  set_time_limit(3m)
  tab = start()
  stake_and_finish(tab, abu()[4..])
  expect tab.texts(css(".mood"))
    == ["Nebet is delighted", "Paneb is delighted", "The goatherd is delighted"]
  expect tab.texts(css(".total")) == ["0.0 square knots lost in all."]
  expect tab.name_of(css("aside .scarabs")) == "3 of 3 scarabs, and the sun"

  // The verdict is final.
  tab.press("z")
  expect tab.count(css(".post")) == 6
}

test "a corner that's staked short costs its farmer a triangle" {
  set_time_limit(3m)
  tab = start()
  [_, _, ankh, eye, west, middle] = abu() else panic("Abu has six landmarks")
  short = west + (eye - west) * 0.25
  stake_and_finish(tab, [short, middle])

  lost = area_of([west, short, middle])
  figure = lost.to_fixed(1)
  expect tab.texts(css(".areas"))
    == ["Lost {figure}, gained 0.0", "Lost 0.0, gained 0.0", "Lost 0.0, gained {figure}"]
  expect tab.texts(css(".mood"))
    == ["Nebet is angry", "Paneb is delighted", "The goatherd is delighted"]
  expect tab.texts(css("q"))[0] == "That was a whole winter's barley!"
  expect tab.texts(css(".villager text"))[..4] == ["Nebet", "lost {figure}", "Paneb", "lost 0.0"]
  expect tab.texts(css(".total"))
    == ["{figure} square knots lost in all. The next scarab takes 10.0 or less."]
  expect tab.count(css("aside .earned")) == 1

  var red = 0.0
  for piece in drawn(tab, ".lost-0", "d").split('Z') { red += area_of(corners_in(piece)) }
  expect red.is_near(lost, 0.05)

  for (selector, corner) in [("#crop-0 + .true-field", west), (".lost-2 + .staked-field", short)] {
    outline = corners_in(drawn(tab, selector, "points"))
    for i, expected in [eye, ankh, middle, corner] {
      expect outline[i].distance_to(expected) < 0.02
    }
  }
}

import test_tabs { css }
import ../helpers { iunu_flood, true_spots }
import ../offcuts { area_of, covers, ground_lost }
import ../playing { abu_corners, abu_landmarks, stake_and_finish, start, upset_iunu }
import ../reading { corners_in, drawn, position_of_post, seen_at, stakes_in_abu }

with test_tabs

test "stakes on the true corners delight everyone" {
  set_time_limit(3m)
  tab = start()
  stake_and_finish(tab, abu_corners())
  expect tab.texts(css(".mood"))
    == ["Nebet is delighted", "Paneb is delighted", "The goatherd is delighted"]
  expect tab.texts(css(".total")) == ["0.0 square knots lost in all."]
  expect tab.name_of(css("aside .scarabs")) == "3 of 3 scarabs, and the sun"

  // The verdict is final.
  tab.press("z")
  expect stakes_in_abu(tab) == 2
}

test "a corner that's staked short costs its farmer a triangle" {
  set_time_limit(3m)
  tab = start()
  [_, _, ankh, eye, west, middle] = abu_landmarks() else panic("Abu has six landmarks")
  short = west + (eye - west) * 0.25
  stake_and_finish(tab, [short, middle])

  lost = area_of([west, short, middle])
  figure = lost.to_fixed(1)
  expect tab.texts(css(".areas"))
    == ["Lost {figure}, gained 0.0", "Lost 0.0, gained 0.0", "Lost 0.0, gained {figure}"]
  expect tab.texts(css(".mood"))
    == ["Nebet is angry", "Paneb is delighted", "The goatherd is delighted"]
  expect tab.texts(css("q"))[0] == "That was a whole winter's barley!"
  expect tab.texts(css(".villager text"))[..4] == ["Nebet", "lost {figure}", "Paneb", "lost 0.0"]
  expect tab.texts(css(".total"))
    == ["{figure} square knots lost in all. The next scarab takes 10.0 or less."]
  expect tab.count(css("aside .earned")) == 1

  var red = 0.0
  for piece in drawn(tab, ".lost-0", "d").split('Z') { red += area_of(corners_in(piece)) }
  expect red.is_near(lost, 0.05)

  for (selector, corner) in [("#crop-0 + .true-field", west), (".lost-2 + .staked-field", short)] {
    outline = corners_in(drawn(tab, selector, "points"))
    for i, expected in [eye, ankh, middle, corner] {
      expect outline[i].distance_to(expected) < 0.02
    }
  }
}

// The figures in a line such as "Lost 1.5, gained 0.0".
fn figures_in(line: Str) -> List<F64> {
  line.replace(",", "").split(' ').list().filter_map(word => word.to_float())
}

fn is_same_outline(one: [Vector], other: [Vector]) -> Bool {
  one.size == other.size and one.size.all_below(i => one[i].distance_to(other[i]) < 0.002)
}

test "each of Iunu's eight farmers stands in their own field, and speaks of their own loss" {
  set_time_limit(4m)
  tab = upset_iunu()
  estate = iunu_flood.estate()
  corners = true_spots(estate).map(spot => spot.position())
  posts = List.filled_by(corners.size, post => position_of_post(tab, post))
  before = estate.fields.map(field => field.corners.map(i => corners[i]))
  after = estate.fields.map(field => field.corners.map(i => posts[i]))

  // The goatherd comes last. Figures are rounded to a tenth, and posts are read to a thousandth.
  lost = List.filled_by(8, i => ground_lost([before[i]], [after[i]])) + [ground_lost(after, before)]
  gained =
    List.filled_by(8, i => ground_lost([after[i]], [before[i]])) + [ground_lost(before, after)]
  (speeches, labels) = (tab.texts(css(".areas")), tab.texts(css(".villager text:not(.name)")))
  expect speeches.size == 9 and labels.size == 9
  for i, speech in speeches {
    figures = figures_in(speech)
    expect figures[0].is_near(lost[i], 0.06) and figures[1].is_near(gained[i], 0.06)
    expect figures_in(labels[i]) == [figures[0]]
    red = drawn(tab, ".lost-{i}", "d").split('Z').list().sum(piece => area_of(corners_in(piece)))
    expect red.is_near(lost[i], 0.02)
  }

  expect figures_in(tab.texts(css(".total"))[0])[0]
    .is_near(speeches.sum(speech => figures_in(speech)[0]), 0.001)

  standing = seen_at(tab, ".villager .name")
  for i in 0..8 {
    expect covers(before[i], standing[i])
    expect is_same_outline(corners_in(drawn(tab, "#crop-{i} + .true-field", "points")), before[i])
    boundary = ".lost-8" + " + .staked-field".repeat(i + 1)
    expect is_same_outline(corners_in(drawn(tab, boundary, "points")), after[i])
  }

  expect tab.texts(css(".villager .name"))
    == ["Nebet", "Paneb", "Tiye", "Hori", "Merit", "Ipuy", "Kiya", "Senbi", "Goatherd"]

  // They lost about 2, 5, 3, 23, 11, 1.6, 0 and 0 square knots, and the goatherd 9.
  expect tab.texts(css(".mood")) == [
    "Nebet is content", "Paneb is grumbling", "Tiye is grumbling", "Hori is furious",
    "Merit is angry", "Ipuy is content", "Kiya is delighted", "Senbi is delighted",
    "The goatherd is angry",
  ]
  expect tab.texts(css("q")) == [
    "A row of leeks short. I never liked leeks.",
    "Will my taxes shrink too? I thought not.",
    "Has that rope been in the wash?",
    "The flood itself took less!",
    "That was a whole winter's barley!",
    "Near enough. The ox won't notice.",
    "I shall name my best goose after you.",
    "The first jar of beer is yours.",
    "Fence my grass, and they'll eat the barley!",
  ]
}

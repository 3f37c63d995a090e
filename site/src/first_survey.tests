// The example in README.md, step by step.
import test_tabs { BrowserTab, css, wait }
import ./helpers { ankh_stone, eye_stone, stake_1 }
import ./playing { hook, open, run_to }
import ./reading { position_of }
import ./vector { Vector }

const bottom_middle = Vector { x: 13.0, y: 18.0 }
const lower_left = Vector { x: 0.0, y: 13.5 }
const right_middle = Vector { x: 26.0, y: 9.0 }

fn swing(tab: BrowserTab, post: Int, knots: Int, from: Vector, to: Vector) {
  hook(tab, post)
  tab.click("Lock at knot {knots}")
  for point in [from, to] { run_to(tab, point.x, point.y) }
}

fn stake_the_crossing(tab: BrowserTab) {
  expect tab.has_text(css(".advice"), "The arcs meet!")
  crossing = position_of(tab, ".crossing")
  run_to(tab, crossing.x, crossing.y)
  tab.click("Drop stake")
}

test "README.md's first survey works as shown" with test_tabs {
  set_time_limit(4m)
  tab = open("/?flood=abu-3")
  expect tab.texts(css(".measures span"))
    == ["11 knots from the Eye stone", "12 knots from the Ankh stone"]
  swing(tab, eye_stone, 11, bottom_middle, lower_left)
  swing(tab, ankh_stone, 12, bottom_middle, lower_left)
  stake_the_crossing(tab)

  expect tab.texts(css(".measures span")) == ["8 knots from stake 1", "14 knots from the Eye stone"]
  swing(tab, stake_1, 8, right_middle, bottom_middle)
  swing(tab, eye_stone, 14, right_middle, bottom_middle)
  stake_the_crossing(tab)

  wait(1s)
  tab.click("Call farmers")
  expect tab.texts(css("aside h2")) == ["Ma'at is restored"]
    and tab.count(css("aside .earned")) == 3
  expect tab.texts(css(".mood"))
    == ["Nebet is delighted", "Paneb is delighted", "The goatherd is delighted"]
}

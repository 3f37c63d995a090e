import test_tabs { BrowserTab, css }
import ../helpers { at }
import ../playing {
  abu_corners, botch, open, open_iunu, stake_all_on_the_run, stake_and_finish, stake_iunu_with,
  start,
}
import ../vector { Vector }

with test_tabs

// The awards, the headline, the total and the time.
fn heading(tab: BrowserTab) -> List<Text> {
  [tab.name_of(css("aside .scarabs"))] + tab.texts(css("aside h2, .total, .time"))
}

test "a furious farmer costs two scarabs and the sun, on the papyrus and in the saved best" {
  set_time_limit(4m)
  tab = open_iunu()
  stake_iunu_with(tab, [(6, at(20.5, 5.3))])
  expect heading(tab) == [
    "1 of 3 scarabs",
    "Muttering on the dike",
    "15.7 square knots lost in all. For the next scarab, nobody may be furious. Hori is furious, and lost the most.",
    "It took 1:00.",
  ]
  tab.reload()
  expect tab.name_of(css("#best-iunu")) == "1 of 3 scarabs"
}

test "the papyrus gives both the allowance and the mood if both are in the way" {
  set_time_limit(4m)
  tab = open_iunu()
  stake_iunu_with(tab, [(6, at(21.0, 4.0)), (10, at(4.0, 13.0))])
  expect heading(tab)[..3] == [
    "2 of 3 scarabs",
    "A fair survey",
    "21.7 square knots lost in all. The next scarab takes 16.0 or less. Also, nobody may be angry. Merit is angry, and lost the most.",
  ]
}

test "Iunu's first two speeches need no scrolling, and the stakes' misses come after the last" {
  set_time_limit(4m)
  tab = open_iunu()
  tab.resize(1280, 800)
  stake_iunu_with(tab, [(6, at(21.0, 4.0)), (10, at(4.0, 13.0))])
  moods = tab.texts(css(".findings li .mood"))
  expect moods[..2] == ["Nebet is delighted", "Paneb is delighted"]
  expect moods.last() == "The goatherd is delighted"

  (shown, speeches) = (tab.bounding_box(css(".findings")), tab.bounding_boxes(css(".findings li")))
  expect 0.0 <= shown.y <= speeches[0].y
  expect speeches[1].y + speeches[1].height <= shown.y + shown.height <= 800.0
  expect speeches[8].y + speeches[8].height <= tab.bounding_box(css(".misses")).y
}

fn expect_no_spill_at_any_size(tab: BrowserTab) {
  // The papyrus is at its narrowest in the last two.
  for (width, height) in [
    (320, 568), (390, 844), (667, 375), (1024, 768), (1280, 800), (560, 320), (701, 591),
  ] {
    tab.resize(width, height)
    expect not tab.overflows_horizontally(css("html, aside, aside :not(svg, svg *)"))
    shown = tab.bounding_box(css(".findings"))
    expect 0.0 <= shown.x and shown.x + shown.width <= F64(width)
    for box in tab.bounding_boxes(css(".findings :is(p, li, li > *, th, td)")) {
      expect shown.x <= box.x and box.x + box.width <= shown.x + shown.width
    }
  }
}

test "in a window of any shape, no part of a verdict scrolls sideways or is cut off at the side" {
  set_time_limit(4m)
  address = each("/", "/?flood=abu-3", "/?flood=iunu-3")
  tab = if address == "/" { start() } else { open(address) }
  for has_rival in [false, true] {
    if has_rival { tab.click("Rematch") }
    if address == "/" { botch(tab) } else { stake_all_on_the_run(tab) }
    tab.click("Call farmers")
    expect tab.is_visible(css(".winner")) == has_rival
    expect_no_spill_at_any_size(tab)
    tab.click("Challenge a friend")
    expect_no_spill_at_any_size(tab)
  }
}

test "the goatherd is named as the goatherd, however few the farmers" {
  set_time_limit(3m)
  tab = start()
  stake_and_finish(tab, [abu_corners()[0] - Vector { x: 1.5 }, abu_corners()[1]])
  expect heading(tab)[2]
    == "8.4 square knots lost in all. The next scarab takes 4.0 or less. Also, nobody may be angry. The goatherd is angry, and lost the most."
}

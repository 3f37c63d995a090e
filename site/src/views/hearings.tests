import test_tabs { BrowserTab, css, wait }
import ../flood
import ../playing { abu, botch, open, stake_and_finish, start }
import ../reading { drawn }
import ../vector { Vector }

with test_tabs

fn open_iunu() -> BrowserTab {
  tab = start()
  tab.click("Survey Iunu")
  tab
}

// Stakes Iunu's first flood on its corners, but for these stakes, which are numbered from 1.
fn stake_with(tab: BrowserTab, slips: [(Int, F64, F64)]) {
  var stakes = flood.recede(:iunu, 3).record.landmarks[5..].map(corner => corner.spot.position())
  for (stake, x, y) in slips { stakes[stake - 1] = Vector { x, y } }
  stake_and_finish(tab, stakes)
}

// The awards, the headline, the total and the time.
fn heading(tab: BrowserTab) -> List<Text> {
  [tab.name_of(css("aside .scarabs"))] + tab.texts(css("aside h2, .total, .time"))
}

test "a furious farmer costs two scarabs and the sun, on the papyrus and in the saved best" {
  set_time_limit(4m)
  tab = open_iunu()
  stake_with(tab, [(6, 20.5, 5.3)])
  expect heading(tab) == [
    "1 of 3 scarabs",
    "Muttering on the dike",
    "15.7 square knots lost in all. For the next scarab, nobody may be furious. Hori is furious, and lost the most.",
    "It took 1:00.",
  ]
  tab.reload()
  expect tab.name_of(css("#best-iunu")) == "1 of 3 scarabs"
}

test "a best that's already saved outlasts a quicker survey that leaves someone furious" {
  set_time_limit(4m)

  // It's stored once she has begun, since a village that has a best gets a new flood.
  tab = open_iunu()
  saved = `{"bests":{"iunu":{"scarabs":3,"seconds":200}}}`
  tab.store(:local, "progress", saved)
  stake_with(tab, [(6, 20.5, 5.3)])
  expect heading(tab)[0] == "1 of 3 scarabs" and tab.stored(:local, "progress") == saved
  expect tab.name_of(css("#best-iunu")) == "3 of 3 scarabs, and the sun"
}

test "the papyrus gives both the allowance and the mood if both are in the way" {
  set_time_limit(4m)
  tab = open_iunu()
  stake_with(tab, [(6, 21.0, 4.0), (10, 4.0, 13.0)])
  expect heading(tab)[..3] == [
    "2 of 3 scarabs",
    "A fair survey",
    "21.7 square knots lost in all. The next scarab takes 16.0 or less. Also, nobody may be angry. Merit is angry, and lost the most.",
  ]
}

test "each stake's miss is listed, and one that stands on a farmer is drawn over her" {
  set_time_limit(4m)
  tab = open_iunu()
  stake_with(tab, [(6, 21.0, 4.0), (10, 4.0, 13.0)])
  expect tab.texts(css(".flood")) == ["Iunu, flood 3"]
  expect tab.texts(css(".misses th")) == ["Knots off", "Yours"]
  expect tab.texts(css(".misses td:first-child")) == List.filled_by(10, i => "Stake {i + 1}")
  expect tab.texts(css(".misses td:last-child"))
    == ["0.0", "0.0", "0.0", "0.0", "0.0", "2.2", "0.0", "0.0", "0.0", "3.0"]

  wait(2s)
  merit = tab.bounding_box(css(".villagers > g:nth-child(5)"))
  expect tab.bounding_box(css(".post-14 text")).overlaps(merit)
  expect tab.texts(css(".post-14 text")) == ["10"]

  // SVG paints in order, so whatever comes later is on top.
  expect tab.count(css(".villagers .villager")) == 9 and tab.count(css(".villagers ~ .post")) == 15
}

test "Iunu's first two speeches need no scrolling, and the stakes' misses come after the last" {
  set_time_limit(4m)
  tab = open_iunu()
  tab.resize(1280, 800)
  stake_with(tab, [(6, 21.0, 4.0), (10, 4.0, 13.0)])
  moods = tab.texts(css(".findings li .mood"))
  expect moods[..2] == ["Nebet is delighted", "Paneb is delighted"]
  expect moods.last() == "The goatherd is delighted"

  (shown, speeches) = (tab.bounding_box(css(".findings")), tab.bounding_boxes(css(".findings li")))
  expect 0.0 <= shown.y <= speeches[0].y
  expect speeches[1].y + speeches[1].height <= shown.y + shown.height <= 800.0
  expect speeches[8].y + speeches[8].height <= tab.bounding_box(css(".misses")).y
}

test "the speeches and the stakes' misses have no sideways scroll bar" {
  tab = start()
  tab.resize(1280, 800)
  botch(tab)
  tab.click("Call farmers")
  expect not tab.overflows_horizontally(css(".findings"))
}

// Drops stakes wherever she happens to be, until every corner has one.
fn stake_on_the_run(tab: BrowserTab) {
  tab.key_down("right")
  while not tab.is_visible("Call farmers") {
    wait(200ms)
    tab.press("enter")
  }

  tab.key_up("right")
  wait(1s)
  tab.click("Call farmers")
}

test "in a window of any shape, no part of a verdict scrolls sideways or is cut off at the side" {
  set_time_limit(4m)
  tab = open(each("/?flood=abu-3", "/?flood=iunu-3"))
  for has_rival in [false, true] {
    if has_rival { tab.click("Rematch") }
    stake_on_the_run(tab)
    tab.click("Challenge a friend")
    expect tab.is_visible(css(".winner")) == has_rival

    // The papyrus is at its narrowest in the last two.
    for (width, height) in [
      (320, 568), (390, 844), (667, 375), (1024, 768), (1280, 800), (560, 320), (701, 591),
    ] {
      tab.resize(width, height)
      expect not tab.overflows_horizontally(css("html, aside, aside :not(svg, svg *)"))
      shown = tab.bounding_box(css(".findings"))
      expect 0.0 <= shown.x and shown.x + shown.width <= F64(width)
      for box in tab.bounding_boxes(css(".findings :is(p, li, li > *, th, td)")) {
        expect shown.x <= box.x and box.x + box.width <= shown.x + shown.width
      }
    }
  }
}

test "the goatherd is named as the goatherd, however few the farmers" {
  set_time_limit(3m)
  tab = start()
  stake_and_finish(tab, [abu()[4] - Vector { x: 1.5 }, abu()[5]])
  expect heading(tab)[2]
    == "8.4 square knots lost in all. The next scarab takes 4.0 or less. Also, nobody may be angry. The goatherd is angry, and lost the most."
}

// The shape of a face's wig, and the class that colors its wig and its headband.
fn dress_of(tab: BrowserTab, owner: Str) -> (Text, Text) {
  classes = drawn(tab, "{owner} g:has(> .wig)", "class").split(' ').list()
  colors = classes.first_where(name => name.starts_with("look-")) else panic("it has no colors")
  (drawn(tab, "{owner} .wig", "d"), colors)
}

test "the goatherd has Hori's wig and headband, on the map and on the papyrus" {
  set_time_limit(3m)
  tab = open("/?flood=iunu-3")
  stake_on_the_run(tab)
  for people in [".villagers > g", ".findings li"] {
    (tiye, hori, goatherd) =
      ("{people}:nth-child(3)", "{people}:nth-child(4)", "{people}:last-child")
    expect tab.has_text(css(hori), "Hori") and tab.has_text(css(goatherd), "oatherd")
    expect dress_of(tab, goatherd) == dress_of(tab, hori)
      and dress_of(tab, hori) != dress_of(tab, tiye)
  }
}

test "after Iunu comes a new year, which is an ordinary survey of Abu" {
  set_time_limit(3m)
  tab = open("/?flood=iunu-3")
  stake_on_the_run(tab)
  expect tab.texts(css("aside button"))[2..] == ["Flood it again", "A new year"]
  tab.click("A new year")
  expect tab.is_visible("Corner 1 of 2") and tab.address() == "/"
  expect tab.attribute("Survey Abu", "aria-current") == "true"
}

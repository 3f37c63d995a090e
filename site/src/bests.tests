// What the browser keeps: the best for each village, and which first floods are used up.
import test_tabs { css, wait }
import ./helpers { at, eye_stone, sun_stone }
import ./playing {
  abu_corners, botch, hook, in_abu, open, open_iunu, stake_and_finish, stake_iunu_with, start,
  the_link,
}
import ./reading { position_of_post, says_friendly, shows }
import ./vector { Vector }

with test_tabs

test "a best survey is remembered, and play resumes at the next village" {
  set_time_limit(3m)
  tab = start()
  hook(tab, eye_stone)
  wait(500ms)
  stake_and_finish(tab, abu_corners())
  expect tab.texts(css(".time")) == ["It took 0:16. You beat the sun!"]
  tab.click("On to Nekhen")
  expect tab.is_visible("Corner 1 of 4")
  tab.reload()
  expect tab.name_of(css("#best-abu")) == "3 of 3 scarabs, and the sun"
  expect tab.name_of(css("#best-nekhen")) == "0 of 3 scarabs"
  tab.click("Take the rope")
  expect tab.is_visible("Corner 1 of 4")
}

test "play resumes at the first village that has no scarab, or else at Abu" {
  names = ["abu", "nekhen", "waset", "abdju", "iunu"]
  is_year_over = each(false, true)
  earned: List<Int> = if is_year_over { [1, 1, 1, 1, 1] } else { [2, 0, 3] }
  bests =
    List.filled_by(earned.size, i => "\"{names[i]}\":\{\"scarabs\":{earned[i]},\"seconds\":60}")
  tab = open("/")
  tab.store(:local, "progress", `{"bests":{` + bests.join(",") + `}}`)
  tab.reload()
  tab.click("Take the rope")
  expect tab.name_of(css("[aria-current=true]"))
    == if is_year_over { "Survey Abu" } else { "Survey Nekhen" }
}

test "a poor survey leaves the bests alone, even those that another tab has just saved" {
  tab = start()
  botch(tab)
  bests = `{"bests":{"abu":{"scarabs":3,"seconds":74},"iunu":{"scarabs":2,"seconds":300}}}`
  tab.store(:local, "progress", bests, is_heard: each(true, false))
  tab.click("Call farmers")
  expect tab.name_of(css("aside .scarabs")) == "0 of 3 scarabs"
  expect tab.stored(:local, "progress") == bests
  tab.reload()
  expect tab.name_of(css("#best-abu")) == "3 of 3 scarabs, and the sun"
  expect tab.name_of(css("#best-iunu")) == "2 of 3 scarabs"
}

test "a best that's already saved outlasts a quicker survey that leaves someone furious" {
  set_time_limit(4m)

  // It's stored once she has begun, since a village that has a best gets a new flood.
  tab = open_iunu()
  bests = `{"bests":{"iunu":{"scarabs":3,"seconds":200}}}`
  tab.store(:local, "progress", bests)
  stake_iunu_with(tab, [(6, at(20.5, 5.3))])
  expect tab.name_of(css("aside .scarabs")) == "1 of 3 scarabs"
    and tab.stored(:local, "progress") == bests
  expect tab.name_of(css("#best-iunu")) == "3 of 3 scarabs, and the sun"
}

test "another flood brings other fields, even if the score couldn't be saved" {
  set_time_limit(3m)
  tab = start()
  tab.set_storage_full(each(false, true))
  stake_and_finish(tab, [Vector { x: 20.0, y: 1.0 }, Vector { x: 1.0, y: 17.0 }])
  expect tab.is_visible("Uproar in the village")
  tab.click("Flood it again")
  expect tab.is_visible("Corner 1 of 2")
    and position_of_post(tab, sun_stone).distance_to(in_abu(sun_stone)) > 0.01
}

test "a friendly earns the sun but saves no best, and uses up just that first flood" {
  set_time_limit(3m)
  tab = open(the_link)
  stake_and_finish(tab, abu_corners())
  expect tab.name_of(css("aside .scarabs")) == "3 of 3 scarabs, and the sun"
  expect tab.texts(css(".flood")) == ["Abu, flood 3, a friendly"]
  expect tab.name_of(css("#best-abu")) == "0 of 3 scarabs"
  tab.reload()
  expect tab.name_of(css("#best-abu")) == "0 of 3 scarabs"
    and tab.stored(:local, "progress") is none
  expect shows(tab, :abu, 3) and says_friendly(tab)

  tab.click("Survey Abu")
  expect not shows(tab, :abu, 3) and not says_friendly(tab)
  botch(tab)
  tab.click("Call farmers")
  expect tab.stored(:local, "progress") == `{"bests":{"abu":{"scarabs":0,"seconds":0}}}`
  tab.reload()
  expect tab.is_visible("Take the rope")
  tab.click("Survey Nekhen")
  expect shows(tab, :nekhen, 5)
}

test "a friendly leaves a best from before there were friendlies just as it was" {
  set_time_limit(3m)
  tab = open("/")
  bests = `{"bests":{"abu":{"scarabs":1,"seconds":64}}}`
  tab.store(:local, "progress", bests)
  tab.visit("/?flood=abu-3")
  expect tab.texts(css(".friendly")) == ["A friendly, which won't change your best."]
  stake_and_finish(tab, abu_corners())
  expect tab.name_of(css("aside .scarabs")) == "3 of 3 scarabs, and the sun"
  expect tab.name_of(css("#best-abu")) == "1 of 3 scarabs"
    and tab.stored(:local, "progress") == bests
}

test "a rematch that beats her best doesn't replace it, or its own rival" {
  set_time_limit(3m)
  tab = start()
  botch(tab)
  tab.click("Call farmers")
  tab.click("Rematch")
  stake_and_finish(tab, abu_corners())
  expect tab.texts(css(".winner")) == ["You win on scarabs."]
  expect tab.stored(:local, "progress") == `{"bests":{"abu":{"scarabs":0,"seconds":0}}}`
  tab.click("Rematch")
  expect tab.texts(css(".friendly p"))[0] == "A friendly against no scarabs in 0:00."
}

test "a first flood stays until it has had a verdict, whatever other floods have" {
  set_time_limit(3m)
  tab = open(each("/?flood=abu-3", "/?flood=abu-5"))
  if tab.address() == "/?flood=abu-5" {
    botch(tab)
    tab.click("Call farmers")
  }

  tab.click("Survey Abu")
  expect shows(tab, :abu, 3) and not says_friendly(tab)
}

test "a friendly in one tab uses up the first flood in another, and loses nothing saved there" {
  set_time_limit(3m)
  (one, other) = (open("/?flood=abu-3"), open("/"))
  other.click("Take the rope")
  botch(one)
  botch(other)
  one.store(:local, "revealed", `{"villages":["iunu"]}`, is_heard: false)
  one.click("Call farmers")
  expect other.stored(:local, "revealed") == `{"villages":["iunu","abu"]}`
  other.click("Call farmers")
  expect other.stored(:local, "progress") == `{"bests":{"abu":{"scarabs":0,"seconds":0}}}`
  other.click("Survey Iunu")
  expect other.is_visible("Corner 1 of 10") and not shows(other, :iunu, 3)
}

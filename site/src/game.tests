import test_tabs { css, role, wait }
import ./playing { abu, botch, open, set_off, stake_and_finish, the_link }
import ./reading { is_at_rest, map, says_friendly, shows, surveyor }

with test_tabs

test "a link opens its flood as a friendly, ready for her first move" {
  set_time_limit(3m)
  (address, place, number) = each(
    ("/?flood=abu-3", Village.abu, 3),
    ("/?flood=iunu-0", Village.iunu, 0),
    ("/?flood=iunu-999999999", Village.iunu, 999_999_999),
    ("/?flood=waset-7&flood=giza-3", Village.waset, 7),
    ("{the_link}&from=chat", Village.abu, 3),
    ("/?flood=abu-3&rival=50000-140000-12-60001-140000-12", Village.abu, 3),
    ("/?rival=0-0-0-260000-180000-1000000&flood=abu-3", Village.abu, 3),
  )
  tab = open(address)
  wait(2s)
  expect shows(tab, place, number) and says_friendly(tab) and tab.count(role(:alert)) == 0
  expect tab.attribute("Survey {place.title}", "aria-current") == "true"
  expect tab.is_focused(map()) and is_at_rest(tab)
  tab.key_down("right")
  expect not is_at_rest(tab)
}

test "a damaged link is said to be, starts no survey and changes nothing that's saved" {
  set_time_limit(3m)
  query = each(
    "flood=giza-3",
    "flood=abu-",
    "flood=abu-3x",
    "flood=abu-1000000000",
    "flood",
    "flood=%ff%",
    "rival=50000-140000-12-130000-126000-31",
    "flood=abu-3&rival=",
    "flood=abu-3&rival",
    "flood=abu-3&rival=50000-140000-12",
    "flood=abu-3&rival=50000-140000-12-260001-126000-31",
    "flood=abu-3&rival=50000-140000-12-60000-140000-31",
    "flood=abu-3&rival=50000-140000-12-135000-54000-31",
    "flood=abu-3&rival=50000-140000-12-130000-126000-11",
  )
  tab = open("/?from=chat")
  bests = `{"bests":{"iunu":{"scarabs":2,"seconds":300}}}`
  tab.store(:local, "progress", bests)
  expect tab.count(role(:alert)) == 0
  tab.visit("/?{query}")
  expect tab.texts(role(:alert)) == ["That link is damaged, so its survey can't be opened."]
  expect tab.is_focused("Take the rope") and not says_friendly(tab)
  expect tab.stored_keys(:local) == ["progress"] and tab.stored(:local, "progress") == bests

  tab.click("Take the rope")
  expect shows(tab, :abu, 3) and not says_friendly(tab) and tab.address() == "/"
}

test "a friendly earns the sun but saves no best, and uses up just that first flood" {
  set_time_limit(3m)
  tab = open(the_link)
  stake_and_finish(tab, abu()[4..])
  expect tab.name_of(css("aside .scarabs")) == "3 of 3 scarabs, and the sun"
  expect tab.texts(css(".flood")) == ["Abu, flood 3, a friendly"]
  expect tab.name_of(css("#best-abu")) == "0 of 3 scarabs"
  tab.reload()
  expect tab.name_of(css("#best-abu")) == "0 of 3 scarabs"
    and tab.stored(:local, "progress") is none
  expect shows(tab, :abu, 3) and says_friendly(tab)

  tab.click("Survey Abu")
  expect not shows(tab, :abu, 3) and not says_friendly(tab)
  botch(tab)
  tab.click("Call farmers")
  expect tab.stored(:local, "progress") == `{"bests":{"abu":{"scarabs":0,"seconds":0}}}`
  tab.reload()
  expect tab.is_visible("Take the rope")
  tab.click("Survey Nekhen")
  expect shows(tab, :nekhen, 5)
}

test "a friendly leaves a best from before there were friendlies just as it was" {
  set_time_limit(3m)
  tab = open("/")
  bests = `{"bests":{"abu":{"scarabs":1,"seconds":64}}}`
  tab.store(:local, "progress", bests)
  tab.visit("/?flood=abu-3")
  expect tab.texts(css(".friendly")) == ["A friendly, which won't change your best."]
  stake_and_finish(tab, abu()[4..])
  expect tab.name_of(css("aside .scarabs")) == "3 of 3 scarabs, and the sun"
  expect tab.name_of(css("#best-abu")) == "1 of 3 scarabs"
    and tab.stored(:local, "progress") == bests
}

test "a first flood stays until it has had a verdict, whatever other floods have" {
  set_time_limit(3m)
  tab = open(each("/?flood=abu-3", "/?flood=abu-5"))
  if tab.address() == "/?flood=abu-5" {
    botch(tab)
    tab.click("Call farmers")
  }

  tab.click("Survey Abu")
  expect shows(tab, :abu, 3) and not says_friendly(tab)
}

test "each way on from a friendly is an ordinary survey, and a reload doesn't bring the link back" {
  set_time_limit(3m)
  tab = open(the_link)
  botch(tab)
  tab.click("Call farmers")
  tab.click(each("Flood it again", "On to Nekhen", "Survey Abu"))
  expect not shows(tab, :abu, 3) and not says_friendly(tab) and tab.is_focused(map())
  tab.reload()
  expect tab.is_visible("Take the rope") and tab.count(role(:alert)) == 0
}

test "a half-done friendly is asked about before it's left" {
  set_time_limit(3m)
  tab = open(the_link)
  tab.click("Drop stake")
  tab.click("Survey Iunu")
  tab.click("Stay")
  expect tab.is_visible("Corner 2 of 2") and says_friendly(tab) and tab.address() == the_link
  if each(false, true) {
    tab.reload()
    expect tab.browser_messages() == ["Leave site?"]
  } else {
    tab.click("Survey Iunu")
    tab.click("Leave")
    expect shows(tab, :iunu, 3) and tab.address() == "/" and tab.browser_messages() == []
  }
}

type Pause = hidden_tab | question

test "even in a challenge, the clock pauses with her for a hidden tab or a question" {
  set_time_limit(3m)
  pause = each(Pause.all)
  tab = open(the_link)
  tab.press("enter")
  set_off(tab)
  wait(1s)
  expect tab.texts(role(:timer)) == ["1:14 to sunset"]
  if pause == :hidden_tab { tab.hide() } else { tab.click("Survey Iunu") }
  feet = surveyor(tab)
  wait(8s)
  expect surveyor(tab) == feet
  if pause == :hidden_tab { tab.show() } else { tab.click("Stay") }
  wait(100ms)
  expect tab.texts(role(:timer)) == ["1:14 to sunset"]
  wait(3s)
  expect tab.texts(role(:timer)) == ["1:11 to sunset"]
}

test "on a very slow device, she and the clock slow down together" {
  set_time_limit(3m)
  runs = [(10, 1500ms), (5, 3s)].map(((frame_rate, time)) => {
    tab = open(the_link)
    tab.set_frame_rate(frame_rate)
    wait(1050ms)  // She sets off between two frames, so that both runs have fifteen.
    tab.key_down("right")
    wait(time)
    expect tab.texts(role(:timer)) == ["1:14 to sunset"]
    feet = surveyor(tab)
    tab.close()
    feet
  })

  expect runs[0].x > 5.0 and runs[0].distance_to(runs[1]) < 0.01
}

test "a friendly in one tab uses up the first flood in another, and loses nothing saved there" {
  set_time_limit(3m)
  (one, other) = (open("/?flood=abu-3"), open("/"))
  other.click("Take the rope")
  botch(one)
  botch(other)
  one.store(:local, "revealed", `{"villages":["iunu"]}`, is_heard: false)
  one.click("Call farmers")
  expect other.stored(:local, "revealed") == `{"villages":["iunu","abu"]}`
  other.click("Call farmers")
  expect other.stored(:local, "progress") == `{"bests":{"abu":{"scarabs":0,"seconds":0}}}`
  other.click("Survey Iunu")
  expect other.is_visible("Corner 1 of 10") and not shows(other, :iunu, 3)
}

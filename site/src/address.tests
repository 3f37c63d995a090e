// The link in the page's address.
import test_tabs { role, wait }
import ./playing { botch, open, the_link }
import ./reading { is_at_rest, map, says_friendly, shows }
import ./village { Village }

with test_tabs

test "a link opens its flood as a friendly, ready for her first move" {
  set_time_limit(3m)
  (address, place, number) = each(
    ("/?flood=abu-3", Village.abu, 3),
    ("/?flood=iunu-0", Village.iunu, 0),
    ("/?flood=iunu-999999999", Village.iunu, 999_999_999),
    ("/?flood=waset-7&flood=giza-3", Village.waset, 7),
    ("{the_link}&from=chat", Village.abu, 3),
    ("/?flood=abu-3&rival=50000-140000-12-60001-140000-12", Village.abu, 3),
    ("/?rival=0-0-0-260000-180000-1000000&flood=abu-3", Village.abu, 3),
  )
  tab = open(address)
  wait(2s)
  expect shows(tab, place, number) and says_friendly(tab) and tab.count(role(:alert)) == 0
  expect tab.attribute("Survey {place.title}", "aria-current") == "true"
  expect tab.is_focused(map()) and is_at_rest(tab)
  tab.key_down("right")
  expect not is_at_rest(tab)
}

test "a damaged link is said to be, starts no survey and changes nothing that's saved" {
  set_time_limit(3m)
  query = each(
    "flood=giza-3",
    "flood=abu-",
    "flood=abu-3x",
    "flood=abu-1000000000",
    "flood",
    "flood=%ff%",
    "rival=50000-140000-12-130000-126000-31",
    "flood=abu-3&rival=",
    "flood=abu-3&rival",
    "flood=abu-3&rival=50000-140000-12",
    "flood=abu-3&rival=50000-140000-12-260001-126000-31",
    "flood=abu-3&rival=50000-140000-12-60000-140000-31",
    "flood=abu-3&rival=50000-140000-12-135000-54000-31",
    "flood=abu-3&rival=50000-140000-12-130000-126000-11",
  )
  tab = open("/?from=chat")
  bests = `{"bests":{"iunu":{"scarabs":2,"seconds":300}}}`
  tab.store(:local, "progress", bests)
  expect tab.count(role(:alert)) == 0
  tab.visit("/?{query}")
  expect tab.texts(role(:alert)) == ["That link is damaged, so its survey can't be opened."]
  expect tab.is_focused("Take the rope") and not says_friendly(tab)
  expect tab.stored_keys(:local) == ["progress"] and tab.stored(:local, "progress") == bests

  tab.click("Take the rope")
  expect shows(tab, :abu, 3) and not says_friendly(tab) and tab.address() == "/"
}

test "each way on from a friendly is an ordinary survey, and a reload doesn't bring the link back" {
  set_time_limit(3m)
  tab = open(the_link)
  botch(tab)
  tab.click("Call farmers")
  tab.click(each("Flood it again", "On to Nekhen", "Survey Abu"))
  expect not shows(tab, :abu, 3) and not says_friendly(tab) and tab.is_focused(map())
  tab.reload()
  expect tab.is_visible("Take the rope") and tab.count(role(:alert)) == 0
}

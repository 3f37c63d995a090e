import test_tabs { BrowserTab, becomes_true, css, open_blank_tab, open_tab, role, wait }
import ./playing { abu, botch, hook, open, run_to, set_off, stake_and_finish, start }
import ./reading { is_at_rest, map, position_of, surveyor }
import ./vector { Vector }

with test_tabs

test "the master demonstrates until the player takes over, on fresh mud" {
  set_time_limit(3m)
  tab = open_tab("/")
  tab.set_frame_rate(20)
  expect becomes_true(60s, () => tab.count(css(".post")) == 6)
  expect tab.count(css(".true-field")) == 2 and tab.name_of(css("#best-abu")) == "0 of 3 scarabs"
  expect becomes_true(30s, () => tab.count(css(".post")) == 5)
  tab.press("z")
  expect tab.count(css(".post")) == 5 and tab.count(css(".furrow")) > 0
  tab.press("enter")
  expect tab.is_visible("Corner 1 of 2") and tab.count(css(".furrow")) == 0 and is_at_rest(tab)
  expect tab.is_focused(map())
}

test "a press on the demonstration starts the game, and does nothing else" {
  tab = open_tab("/")
  tab.set_frame_rate(10)
  (stage, button) = (tab.bounding_box(css("main")), tab.bounding_box(css(".drop")))
  tab.finger_down(css("main"), button.x - stage.x + 20.0, button.y - stage.y + 20.0)
  tab.finger_up()
  expect tab.is_visible("Corner 1 of 2")
}

test "a best survey is remembered, and play resumes at the next village" {
  set_time_limit(3m)
  tab = start()
  hook(tab, 3)
  wait(500ms)
  stake_and_finish(tab, abu()[4..])
  expect tab.texts(css(".time")) == ["It took 0:16. You beat the sun!"]
  tab.click("On to Nekhen")
  expect tab.is_visible("Corner 1 of 4")
  tab.reload()
  expect tab.name_of(css("#best-abu")) == "3 of 3 scarabs, and the sun"
  expect tab.name_of(css("#best-nekhen")) == "0 of 3 scarabs"
  tab.click("Take the rope")
  expect tab.is_visible("Corner 1 of 4")
}

test "a poor survey leaves the bests alone, even those that another tab has just saved" {
  tab = start()
  botch(tab)
  saved = `{"bests":{"abu":{"scarabs":3,"seconds":74},"iunu":{"scarabs":2,"seconds":300}}}`
  tab.store(:local, "progress", saved, is_heard: each(true, false))
  tab.click("Call farmers")
  expect tab.name_of(css("aside .scarabs")) == "0 of 3 scarabs"
  expect tab.stored(:local, "progress") == saved
  tab.reload()
  expect tab.name_of(css("#best-abu")) == "3 of 3 scarabs, and the sun"
  expect tab.name_of(css("#best-iunu")) == "2 of 3 scarabs"
}

test "the sun waits for her first move, and a survey after dark still counts" {
  set_time_limit(3m)
  tab = start()
  wait(5s)
  expect tab.is_visible("1:15 to sunset")
  hook(tab, 3)
  wait(10.5s)
  expect tab.is_visible("1:01 to sunset")
  wait(61s)
  expect tab.is_visible("The sun has set")
  stake_and_finish(tab, abu()[4..])
  expect tab.name_of(css("aside .scarabs")) == "3 of 3 scarabs"
  expect tab.has_text(css(".time"), "Beat 1:15 for the sun.")
}

test "going back through the buttons with Shift and Tab doesn't start the sun" {
  tab = start()
  tab.key_down("shift")
  wait(300ms)
  tab.press("tab")
  tab.key_up("shift")
  wait(5s)
  expect tab.texts(role(:timer)) == ["1:15 to sunset"]
}

test "leaving a survey half done asks first" {
  tab = start()
  tab.click("Drop stake")
  tab.click("Survey Iunu")
  tab.click("Stay")
  expect tab.is_visible("Corner 2 of 2") and tab.is_focused(map())
  tab.click("Survey Iunu")
  tab.click("Leave")
  expect tab.is_visible("Corner 1 of 10")
}

test "leaving asks first if a stake is waiting to be put back, and it's still there if she stays" {
  tab = start()
  tab.click("Drop stake")
  stake = position_of(tab, ".post-4")
  tab.press("z")
  tab.click("Survey Nekhen")
  expect tab.count(role(:dialog)) == 1
  tab.click("Stay")
  tab.press("x")
  expect position_of(tab, ".post-4") == stake
}

fn carve_an_arc(tab: BrowserTab) {
  hook(tab, 3)
  tab.click("Lock at knot 11")
  run_to(tab, 12.0, 17.0)
}

test "a slip onto a village's button doesn't wipe the first corner's arcs" {
  set_time_limit(3m)
  tab = start()
  carve_an_arc(tab)
  tab.click("Survey Abu")
  expect tab.count(css(".groove")) == 1
}

test "the browser asks before a reload loses her stakes" {
  tab = start()
  tab.click("Drop stake")
  tab.reload()
  expect tab.browser_messages() == ["Leave site?"]
}

type Stage = demonstration | untouched | ran_about | carved | staked | pulled | all_staked | judged
type Exit = village | reload

test "each way of leaving asks first, just if there's work to lose" {
  set_time_limit(3m)
  (stage, exit) = (each(Stage.all), each(Exit.all))
  tab = if stage == :demonstration { open_tab("/") } else { start() }
  match stage {
    :demonstration | :untouched => {}
    :ran_about => set_off(tab)
    :carved => carve_an_arc(tab)
    :staked | :pulled => tab.click("Drop stake")
    :all_staked | :judged => botch(tab)
  }

  if stage == :pulled { tab.press("z") }
  if stage == :judged { tab.click("Call farmers") }
  if exit == :village { tab.click("Survey Iunu") } else { tab.reload() }
  questions = tab.count(role(:dialog)) + tab.browser_messages().size
  expect questions == if stage is :carved | :staked | :pulled | :all_staked { 1 } else { 0 }
}

test "another flood brings other fields, even if the score couldn't be saved" {
  set_time_limit(3m)
  tab = start()
  tab.set_storage_full(each(false, true))
  stake_and_finish(tab, [Vector { x: 20.0, y: 1.0 }, Vector { x: 1.0, y: 17.0 }])
  expect tab.is_visible("Uproar in the village")
  tab.click("Flood it again")
  expect tab.is_visible("Corner 1 of 2")
    and position_of(tab, ".post-0").distance_to(abu()[0]) > 0.01
}

test "turning the sound off lasts, and leaves Space to the rope" {
  tab = start()
  tab.click("Drop stake")
  tab.click("Sound")
  tab.press("space")
  expect tab.is_enabled("Lock")
  tab.reload()
  expect tab.attribute("Sound", "aria-pressed") == "false"
}

test "the map and its controls fit in the window together" {
  (width, height) = each((360, 640), (1024, 600), (1920, 950))
  tab = start()
  tab.resize(width, height)
  (top, dock) = (tab.bounding_box(css("header")).y, tab.bounding_box(css(".dock")))
  expect not tab.overflows_horizontally(css("html")) and dock.y + dock.height - top <= F64(height)
}

test "in a window of any shape, the map and its controls fit, and nothing spills sideways" {
  set_time_limit(3m)
  tab = start()

  // These include each size at which the layout changes.
  for width in [320, 480, 559, 560, 700, 701, 844, 1366] {
    for height in [320, 375, 520, 590, 591, 700, 1024] {
      tab.resize(width, height)
      (frame, dock) = (tab.bounding_box(map()), tab.bounding_box(css(".dock")))
      expect dock.y + dock.height - frame.y <= F64(height)
      expect frame.width >= 280.0 and not tab.overflows_horizontally(css("html, header, .dock"))
    }
  }
}

test "a phone on its side shows the whole map and its controls at once" {
  (width, height) = each((667, 375), (844, 340))
  tab = open_blank_tab()
  tab.resize(width, height)
  tab.visit("/")
  tab.click("Take the rope")
  dock = tab.bounding_box(css(".dock"))
  expect tab.bounding_box(map()).y >= 0.0 and dock.y + dock.height <= F64(height)
}

test "nothing that's pressed at random breaks the page" {
  set_time_limit(3m)
  start().run_random_steps(40)
}

test "with reduced motion the master keeps still, and the player's surveyor doesn't" {
  tab = open_blank_tab()
  tab.set_reduced_motion(true)
  tab.visit("/")
  tab.set_frame_rate(10)
  master = surveyor(tab)
  wait(3s)
  expect surveyor(tab) == master
  tab.click("Take the rope")
  set_off(tab)
  expect surveyor(tab).x > 2.0 and surveyor(tab).y == 9.0
}

test "play resumes at the first village that has no scarab, or else at Abu" {
  names = ["abu", "nekhen", "waset", "abdju", "iunu"]
  is_year_over = each(false, true)
  earned: List<Int> = if is_year_over { [1, 1, 1, 1, 1] } else { [2, 0, 3] }
  bests =
    List.filled_by(earned.size, i => "\"{names[i]}\":\{\"scarabs\":{earned[i]},\"seconds\":60}")
  tab = open("/")
  tab.store(:local, "progress", `{"bests":{` + bests.join(",") + `}}`)
  tab.reload()
  tab.click("Take the rope")
  expect tab.name_of(css("[aria-current=true]"))
    == if is_year_over { "Survey Abu" } else { "Survey Nekhen" }
}

test "dusk begins to fall when the sun has set, and no sooner" {
  set_time_limit(3m)
  tab = start()
  set_off(tab)
  wait(74s)
  expect tab.texts(role(:timer)) == ["0:01 to sunset"] and tab.count(css(".dusk.fallen")) == 0
  wait(1s)
  expect tab.texts(role(:timer)) == ["The sun has set"] and tab.count(css(".dusk.fallen")) == 1
}

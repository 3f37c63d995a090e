// When the clock starts, pauses and slows on the page, and what the sun does.
import test_tabs { css, role, wait }
import ./helpers { eye_stone }
import ./playing { abu_corners, hook, open, set_off, stake_and_finish, start, the_link }
import ./reading { surveyor }

with test_tabs

test "the sun waits for her first move, and a survey after dark still counts" {
  set_time_limit(3m)
  tab = start()
  wait(5s)
  expect tab.is_visible("1:15 to sunset")
  hook(tab, eye_stone)
  wait(10.5s)
  expect tab.is_visible("1:01 to sunset")
  wait(61s)
  expect tab.is_visible("The sun has set")
  stake_and_finish(tab, abu_corners())
  expect tab.name_of(css("aside .scarabs")) == "3 of 3 scarabs"
  expect tab.has_text(css(".time"), "Beat 1:15 for the sun.")
}

test "going back through the buttons with Shift and Tab doesn't start the sun" {
  tab = start()
  tab.key_down("shift")
  wait(300ms)
  tab.press("tab")
  tab.key_up("shift")
  wait(5s)
  expect tab.texts(role(:timer)) == ["1:15 to sunset"]
}

test "dusk begins to fall when the sun has set, and no sooner" {
  set_time_limit(3m)
  tab = start()
  set_off(tab)
  wait(74s)
  expect tab.texts(role(:timer)) == ["0:01 to sunset"] and tab.count(css(".dusk.fallen")) == 0
  wait(1s)
  expect tab.texts(role(:timer)) == ["The sun has set"] and tab.count(css(".dusk.fallen")) == 1
}

type Pause = hidden_tab | question

test "even in a challenge, the clock pauses with her for a hidden tab or a question" {
  set_time_limit(3m)
  pause = each(Pause.all)
  tab = open(the_link)
  tab.press("enter")
  set_off(tab)
  wait(1s)
  expect tab.texts(role(:timer)) == ["1:14 to sunset"]
  if pause == :hidden_tab { tab.hide() } else { tab.click("Survey Iunu") }
  feet = surveyor(tab)
  wait(8s)
  expect surveyor(tab) == feet
  if pause == :hidden_tab { tab.show() } else { tab.click("Stay") }
  wait(100ms)
  expect tab.texts(role(:timer)) == ["1:14 to sunset"]
  wait(3s)
  expect tab.texts(role(:timer)) == ["1:11 to sunset"]
}

test "on a very slow device, she and the clock slow down together" {
  set_time_limit(3m)
  runs = [(10, 1500ms), (5, 3s)].map(((frame_rate, time)) => {
    tab = open(the_link)
    tab.set_frame_rate(frame_rate)
    wait(1050ms)  // She sets off between two frames, so that both runs have fifteen.
    tab.key_down("right")
    wait(time)
    expect tab.texts(role(:timer)) == ["1:14 to sunset"]
    feet = surveyor(tab)
    tab.close()
    feet
  })

  expect runs[0].x > 5.0 and runs[0].distance_to(runs[1]) < 0.01
}

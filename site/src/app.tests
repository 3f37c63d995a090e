import test_tabs { BrowserTab, css, open_tab, wait }
import ./vector { Vector }

with test_tabs

fn map() -> Text { css("#map") }

fn start() -> BrowserTab { open_tab("/") }

// Reads back where a figure is drawn.
fn position_of(tab: BrowserTab, selector: Str) -> Vector {
  transform = tab.attribute(css(selector), "transform") else panic("it isn't placed")
  numbers =
    transform.replace("translate(", "").cut(')').0.split(',').list().filter_map(n => n.to_float())
  Vector { x: numbers[0], y: numbers[1] }
}

fn surveyor(tab: BrowserTab) -> Vector { position_of(tab, ".surveyor") }

fn run_to(tab: BrowserTab, x: F64, y: F64) {
  tab.point_at(map(), x, y)
  tab.pointer_down()
  wait(6s)
  tab.pointer_up()
}

fn is_at_rest(tab: BrowserTab) -> Bool {
  before = surveyor(tab)
  wait(200ms)
  surveyor(tab) == before
}

test "she runs to where the pointer is held, and ignores one that only hovers" {
  tab = start()
  run_to(tab, 9.0, 8.0)
  tab.point_at(map(), 20.0, 2.0)
  wait(1s)
  expect surveyor(tab).distance_to(Vector { x: 9.0, y: 8.0 }) < 0.05
}

test "she skids on after a key is let go, until she digs her heels in" {
  tab = start()
  key = each("right", "d")
  tab.key_down(key)
  wait(1s)
  tab.key_up(key)
  expect not is_at_rest(tab)
  tab.key_down("shift")
  wait(250ms)
  expect is_at_rest(tab) and surveyor(tab).x > 6.0 and surveyor(tab).y == 9.0
}

test "an interrupted touch stops steering her" {
  tab = start()
  tab.finger_down(map(), 25.0, 9.0)
  wait(300ms)
  tab.cancel_touch()
  wait(1500ms)
  expect is_at_rest(tab) and surveyor(tab).x < 8.0
}

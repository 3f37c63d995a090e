import test_tabs { css }
import ../helpers { ankh_stone, eye_stone }
import ../playing { abu_corners, hook, in_abu, run_to, start }
import ../reading { corners_in, drawn, position_of }

test "two arcs cross on the lost corner, and a close-up shows her feet there" with test_tabs {
  set_time_limit(3m)
  tab = start()
  corner = abu_corners()[0]
  for (post, knots) in [(eye_stone, 11), (ankh_stone, 12)] {
    hook(tab, post)
    tab.click("Lock at knot {knots}")
    run_to(tab, 12.0, 17.5)
    run_to(tab, 0.0, 13.0)
  }

  expect position_of(tab, ".crossing").distance_to(corner) < 0.01
  expect tab.has_text(css(".advice"), "The arcs meet!") and tab.count(css(".closeup")) == 0
  run_to(tab, corner.x, corner.y)
  expect drawn(tab, ".closeup .feet", "cx").to_float() is some(x) and x.is_near(corner.x, 0.05)
  expect drawn(tab, ".closeup .feet", "cy").to_float() is some(y) and y.is_near(corner.y, 0.05)

  // Each distance's color is on its own arc, there and on the map.
  for index, (post, knots) in [(eye_stone, 11.0), (ankh_stone, 12.0)] {
    arc = drawn(tab, ".groove.measure-{index}", "d")
    expect corners_in(arc).all(point => point.distance_to(in_abu(post)).is_near(knots, 0.002))
    expect drawn(tab, ".closeup .measure-{index}", "d") == arc
  }

  tab.press("enter")
  expect tab.count(css(".closeup")) == 0 and tab.count(css(".crossing")) == 0
}

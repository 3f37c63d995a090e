import test_tabs { css }
import ../playing { open }

test "the help warns of just the hazards that the village has" with test_tabs {
  (village, warning) = each(
    ("Abu", none),
    ("Nekhen", some("Pools are slick")),
    ("Waset", some("Pools are slick; hippos shove")),
  )
  tab = open("/")
  tab.click("Survey {village}")
  expect tab.is_visible("Run") and tab.is_visible("Beware") == (warning is not none)
  if warning is some(words) { expect tab.texts(css("aside dd")).last() == words }
}

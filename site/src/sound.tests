import test_tabs
import ./playing { start }

with test_tabs

test "turning the sound off lasts, and leaves Space to the rope" {
  tab = start()
  tab.click("Drop stake")
  tab.click("Sound")
  tab.press("space")
  expect tab.is_enabled("Lock")
  tab.reload()
  expect tab.attribute("Sound", "aria-pressed") == "false"
}

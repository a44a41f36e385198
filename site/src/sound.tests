import test_tabs
import ./helpers { start }

test "turning the sound off is remembered" with test_tabs {
  tab = start().tab
  expect tab.attribute("Sound", "aria-pressed") == "true"
  tab.click("Sound")
  tab.reload()
  expect tab.attribute("Sound", "aria-pressed") == "false"
}

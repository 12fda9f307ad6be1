import test_tabs { css, open_tab }
import ./reading { Listener, belt_name }
import ./speaker { Speaker }

with test_tabs, Speaker = Listener {}

test "the keys do what the help says" {
  tab = open_tab("/")
  tab.click("How it works")
  expect tab.is_visible("Weave one row")
  tab.click("Back to the loom")
  tab.press("r")
  expect belt_name(tab) == "A belt of 17 rows"
  tab.press("u")
  expect tab.is_visible("Unwinding, with 8 rows to go.") and tab.is_visible("Pause")
  tab.press("w")
  expect tab.is_visible("Weave")
  tab.click(css("#threading-0-0"))
  tab.press("ctrl+z")
  expect tab.texts(css("#threading-0-0")) == ["A3"]
  tab.press("ctrl+shift+z")
  expect tab.texts(css("#threading-0-0")) == ["E4"]
}

test "the key for unwinding does nothing if there's no twist" {
  tab = open_tab("/")
  tab.click("New belt")
  tab.press("u")
  expect belt_name(tab) == "A belt of 0 rows"
}

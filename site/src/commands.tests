import test_tabs { BrowserTab, css, open_tab, wait }
import ./reading { Listener, belt_name }
import ./speaker { Speaker }

with test_tabs, Speaker = Listener {}

test "the keys do what the help says" {
  tab = open_tab("/")
  tab.click("How it works")
  expect tab.is_visible("Weave one row")
  tab.click("Back to the loom")
  tab.press("r")
  expect belt_name(tab) == "A belt of 17 rows"
  tab.press("u")
  expect tab.is_visible("Unwinding, with 8 rows to go.") and tab.is_visible("Pause")
  tab.press("w")
  expect tab.is_visible("Weave")
  tab.click(css("#threading-0-0"))
  tab.press("ctrl+z")
  expect tab.texts(css("#threading-0-0")) == ["A3"]
  tab.press("ctrl+shift+z")
  expect tab.texts(css("#threading-0-0")) == ["E4"]
}

test "the key for unwinding does nothing if there's no twist" {
  tab = open_tab("/")
  tab.click("New belt")
  tab.press("u")
  expect belt_name(tab) == "A belt of 0 rows"
}

fn hold(tab: BrowserTab, key: Str, repeats: Int) {
  tab.key_down(key)
  for _ in 0..repeats { tab.key_repeat(key) }
  tab.key_up(key)
}

test "R weaves a row each time it repeats, but W starts the loom just once" {
  tab = open_tab("/")
  hold(tab, "r", repeats: 3)
  expect belt_name(tab) == "A belt of 20 rows" and tab.is_visible("Weave")
  hold(tab, "w", repeats: 3)
  wait(1500ms)
  expect belt_name(tab) == "A belt of 22 rows" and tab.is_visible("Pause")
}

import test_tabs { open_tab, wait }
import ./reading { belt_name }

// With no fake speaker, this test runs in Chromium.
test "a real browser accepts the page's sound" with test_tabs {
  set_time_limit(120s)
  tab = open_tab("/")
  tab.click("Weave")
  wait(2500ms)
  expect belt_name(tab) == "A belt of 19 rows"
}

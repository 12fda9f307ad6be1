import test_tabs { css, open_tab, wait }
import ./speaker { Speaker }
import ./reading { Listener, belt_name, newest_row, twists }

with test_tabs, Speaker = Listener {}

test "a row is woven from the threads that the cards show on top" {
  tab = open_tab("/")
  tab.click("One row")
  expect newest_row(tab)[..7] == [:f3, :f3, :c4, :c5, :c4, :a3, :c4]
  expect tab.texts(css(".warp .note")) == newest_row(tab).map(yarn => yarn.label())
  expect tab.texts(css(".belt .newest text")) == ["F"]
}

test "each card shows its forward turns, its back turns and their difference" {
  tab = open_tab("/")
  expect tab.texts(css(".warp .tally"))[1..3] == ["12 − 4 =", "10 − 6 ="]
  expect twists(tab)[1..3] == ["+8", "+4"]
  expect tab.is_visible("The tightest twist is 8 quarter turns.")
}

test "unwinding ends with every twist at zero, and marks its rows on the belt" {
  tab = open_tab("/")
  tab.click("Unwind now")
  expect tab.is_disabled("Unwind now") and tab.is_visible("Unwinding, with 7 rows to go.")
  for _ in 0..7 { tab.click("One row") }
  expect twists(tab) == List.filled(14, "0")
  expect tab.count(css(".belt .unwinds")) == 8
  expect tab.is_disabled("Unwind now") and tab.is_visible("Every card's twist is zero.")
}

test "a new belt starts from nothing, even in the middle of an unwinding" {
  tab = open_tab("/")
  tab.click("Unwind now")
  tab.click("New belt")
  expect belt_name(tab) == "A belt of 0 rows"
  expect tab.texts(css(".warp .tally")) == List.filled(14, "0 − 0 =")
  expect tab.is_visible("Every card's twist is zero.")
}

test "a drag of the tempo shows as it goes, outlasts a woven row, and is one step for Undo" {
  set_time_limit(120s)
  tab = open_tab("/")
  tab.click("Weave")
  tab.point_at("Tempo", 60.0, 10.0)
  tab.pointer_down()
  tab.point_at("Tempo", 140.0, 10.0)
  wait(1500ms)
  expect tab.is_visible("200 rows/min")
  tab.pointer_up()
  expect tab.value("Tempo") == "200"
  tab.click("Undo")
  expect tab.is_visible("60 rows/min") and tab.is_disabled("Undo")
}

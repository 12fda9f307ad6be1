import test_tabs { css, open_tab }
import ./driving { choose_pattern }
import ./reading { Listener, newest_row, stretches, twists }
import ./speaker { Speaker }

with test_tabs, Speaker = Listener {}

test "every pattern arrives twisted, and unwinds to zero without a clash" {
  set_time_limit(120s)
  tab = open_tab("/")
  for pattern in patterns.all {
    choose_pattern(tab, pattern.name)
    expect tab.count(css(".piece .unwinding .clash")) == 0
    tab.click("Unwind now")
    while tab.count(css(".doing.unwinding")) > 0 { tab.click("One row") }
    expect twists(tab) == List.filled(pattern.design.cards.size, "0")
  }
}

test "each surprise is different" {
  tab = open_tab("/")
  tab.click("Surprise me")
  first = tab.texts(css("#threading"))
  tab.click("Surprise me")
  expect tab.texts(css("#threading")) != first
}

test "Undo brings back a design that a pattern replaced, and Redo goes forward again" {
  tab = open_tab("/")
  tab.click(css("#threading-0-0"))
  choose_pattern(tab, "First Lesson")
  tab.click("Undo")
  expect tab.texts(css("#threading-0-0")) == ["E4"] and twists(tab).size == 14
  tab.click("Redo")
  expect twists(tab).size == 4 and tab.is_disabled("Redo")
}

test "a change that's made twice is undone once, and Undo unpicks no weaving" {
  tab = open_tab("/")
  tab.click(css("#threading-1-0"))
  tab.click(css("#threading-1-0"))
  tab.click("One row")
  tab.click("Undo")
  expect tab.texts(css("#threading-1-0")) == ["F3"] and tab.is_disabled("Undo")
  expect newest_row(tab)[0] == :e4 and twists(tab)[0] == "+9"
}

test "one pattern shows sections off, and the help explains them" {
  tab = open_tab("/")
  choose_pattern(tab, "Weaver's Song")
  expect stretches(tab) == ["A 8", "B 8", "A 8", "B 8", "C 8", "B 8", "Unwinding 12"]
  expect tab.count(css(".piece .clash")) == 0
  tab.click("How it works")
  expect tab.has_text(css("dialog"), "The order lists up to eight entries")
}

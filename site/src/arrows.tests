import test_tabs { BrowserTab, css }
import ./driving { Screen, desktop, open_on }
import ./reading { Listener, chords_heard }
import ./samples { two_cards_link }
import ./speaker { Speaker }

with test_tabs, Speaker = Listener {}

// Starts with the focus on `from`. Each key has to move it to the target that's given with it.
fn expect_path(tab: BrowserTab, from: Str, path: [(Str, Text)]) {
  tab.focus(from)
  for (key, target) in path {
    tab.press(key)
    expect tab.is_focused(target)
  }

  expect chords_heard() == [] and tab.stored_keys(:local) == []
}

fn step(group: Int, number: Int) -> Text { css("#plan-{group - 1}-{number - 1}") }

test "in a chart, Home and End go along the row, and the arrows stop at the edges" {
  expect_path(open_on(desktop, two_cards_link()), step(2, 2), [
    ("end", step(2, 3)),
    ("right", step(2, 3)),
    ("down", step(3, 3)),
    ("down", step(4, 3)),
    ("down", step(4, 3)),
    ("home", step(4, 1)),
    ("pageup", step(1, 1)),
  ])
}

test "among the turn buttons, Home and End choose the card" {
  expect_path(open_on(desktop, two_cards_link()), "Turn card 1 forward", [
    ("end", "Turn card 2 forward"),
    ("left", "Turn card 2 back"),
    ("left", "Turn card 2 back"),
    ("home", "Turn card 1 back"),
    ("pagedown", "Turn card 2 back"),
  ])
}

test "only the charts act on an arrow with Alt or Meta held" {
  set_time_limit(120s)
  key = each("alt+right", "meta+right")
  tab = open_on(desktop, two_cards_link())
  expect_path(tab, step(2, 2), [(key, step(2, 3))])
  expect_path(tab, css("#threading-0-0"), [(key, css("#threading-0-1"))])
  for target in [css("#strip-1"), "Turn card 1 back", css(".belt")] {
    expect_path(tab, target, [(key, target)])
  }

  tab.press("right")
  tab.press(key.replace("right", "enter"))
  expect chords_heard().size == 1
}

test "Down scrolls the page from the strip or the belt, and not from a grid's last row" {
  set_time_limit(120s)
  (target, scrolls) = each(
    (css("#strip-1"), true),
    (css(".belt"), true),
    ("Turn card 2 back", false),
    (step(4, 1), false),
  )
  tab = open_on(Screen { ..desktop, height: 300 }, two_cards_link())
  tab.focus(target)
  before = tab.bounding_box(css("main")).y
  expect_path(tab, target, [("down", target)])
  expect (tab.bounding_box(css("main")).y < before) == scrolls
}

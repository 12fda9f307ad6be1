// Turning a card by hand, from the button to the sound.
import test_tabs { BrowserTab, css, open_tab, wait }
import ./driving { open_at_row, open_on_phone, weave_rows }
import ./reading {
  Listener, belt_name, chords_heard, counts, marked, newest_row, stretches, yarns_in,
}
import ./samples { order_link, resting_link, two_cards_link }
import ./speaker { Speaker }
import ./yarn { Yarn }

with test_tabs, Speaker = Listener {}

test "a turn forward shows and sounds the new top thread, and moves nothing else" {
  tab = open_at_row(two_cards_link(), 1)
  expect tab.is_checked("Mirror my changes")
  tab.click("Turn card 1 forward")
  expect tab.texts(css(".note")) == ["G4", "G3"] and counts(tab) == ["2 − 0 = +2", "1 − 0 = +1"]
  wait(5s)
  expect chords_heard() == [[:e4, :g3], [:g4]] and tab.is_visible("Weave")
  expect belt_name(tab) == "A belt of 1 row" and newest_row(tab) == [:e4, :g3]
  expect weave_rows(tab, 2) == [[:a5, :d4], [:c3, :d4]]
}

test "the thread sounds just as that yarn does when it's tried out" {
  tab = open_at_row(two_cards_link(), 1)
  tab.click("Turn card 1 forward")
  tab.click("Yarn G4")
  (turned, tried) = (Speaker.play.calls[1].args, Speaker.play.calls[2].args)
  expect turned.plucks == tried.plucks and turned.lead == tried.lead
}

test "each turn back is heard and counted" {
  tab = open_at_row(two_cards_link(), 1)
  for _ in 0..2 { tab.click("Turn card 2 back") }
  expect chords_heard()[1..] == [[:d4], [:c5]] and counts(tab) == ["1 − 0 = +1", "1 − 2 = −1"]
  expect weave_rows(tab, 2) == [[:g4, :a3], [:a5, :a3]]
}

test "a turn forward and a turn back leave only their counts" {
  tab = open_at_row(two_cards_link(), 1)
  tab.click("Turn card 1 forward")
  tab.click("Turn card 1 back")
  expect counts(tab)[0] == "2 − 1 = +1" and weave_rows(tab, 2) == [[:g4, :d4], [:a5, :d4]]
}

test "a loom that's playing keeps its beat" {
  tab = open_at_row(two_cards_link(), 0)
  tab.click("Weave")
  wait(400ms)
  tab.click("Turn card 1 forward")
  wait(340ms)
  expect chords_heard() == [[:e4, :g3], [:g4]] and tab.is_visible("Pause")
  wait(20ms)
  expect chords_heard()[2..] == [[:a5, :d4]]
}

test "it's no change to the design, and playing from the strip forgets it" {
  tab = open_at_row(two_cards_link(), 1)
  before = stretches(tab)
  tab.click("Turn card 1 forward")
  expect tab.stored_keys(:local) == [] and tab.address() == two_cards_link()
  tab.click("Share")
  expect (tab.copied() else "").ends_with(two_cards_link())
  expect stretches(tab) == before and yarns_in(tab, "#strip-2") == [:g4, :d4]
  tab.click(css("#strip-2"))
  expect chords_heard()[2..] == [[:g4, :d4]] and counts(tab)[0] == "2 − 0 = +2"

  // Undo's only step is the opening of the link.
  tab.click("Undo")
  expect counts(tab).size == 14 and tab.is_disabled("Undo")
}

test "an edit and its Undo keep the turn, and New belt and a reload forget it" {
  tab = open_at_row(two_cards_link(), 1)
  tab.click("Harp")
  tab.click("Turn card 2 back")
  tab.click("Undo")
  expect counts(tab) == ["1 − 0 = +1", "1 − 1 = 0"]
  tab.click("New belt")
  expect counts(tab) == ["0 − 0 = 0", "0 − 0 = 0"]
  tab.click("Turn card 2 back")
  tab.reload()
  expect counts(tab) == ["16 − 0 = +16", "6 − 5 = +1"]
}

test "a hand stops at 24 and shows it, but the plan goes on, and a hand can bring the card back" {
  set_time_limit(120s)
  tab = open_at_row(two_cards_link(), 1)
  for _ in 0..23 { tab.click("Turn card 1 forward") }
  expect counts(tab)[0] == "24 − 0 = +24" and tab.texts(css(".note"))[0] == "C3"
  expect tab.is_disabled("Turn card 1 forward")
    and tab.count(css(".lane [aria-disabled='true']")) == 1
  tab.press("enter")
  expect counts(tab)[0] == "24 − 0 = +24" and chords_heard().size == 24
  expect weave_rows(tab, 1) == [[:e4, :d4]] and counts(tab)[0] == "25 − 0 = +25"
  expect tab.is_disabled("Turn card 1 forward")
  tab.click("Turn card 1 back")
  expect counts(tab)[0] == "25 − 1 = +24"
  tab.click("Turn card 1 back")
  expect tab.is_enabled("Turn card 1 forward")
}

test "the loom keeps its entry and its step" {
  tab = open_at_row(order_link("ABA", limit: 24), 4)
  expect newest_row(tab) == [:c3, :c5]
  tab.click("Turn card 2 forward")
  expect chords_heard()[4..] == [[:d4]] and counts(tab)[1] == "2 − 2 = 0"
  expect tab.texts(css(".doing strong")) == ["Entry 2 of 3."]
  expect weave_rows(tab, 2) == [[:c3, :c5], [:e4, :d4]]
  expect tab.texts(css(".doing strong")) == ["Entry 3 of 3."]
}

test "a turn just before a longer order is unwound, and the strip's mark then comes back" {
  tab = open_at_row(order_link("ABA", limit: 24), 0)
  tab.click("Turn card 1 back")
  expect tab.texts(css(".doing")) == ["Entry 1 is next. Unwinding, with 1 row to go."]
  expect tab.is_visible("Weave") and weave_rows(tab, 2) == [[:c3, :d4], [:e4, :g3]]
  expect marked(tab) == 1
  tab.click("Turn card 1 back")
  expect marked(tab) is none
}

test "an unwinding that's playing ends at zero, though a card is turned on the way" {
  tab = open_at_row(two_cards_link(), 3)
  tab.click("Unwind now")
  wait(100ms)
  for _ in 0..3 { tab.click("Turn card 2 back") }
  expect tab.is_visible("Unwinding, with 3 rows to go.")
  wait(2300ms)
  expect counts(tab) == ["3 − 3 = 0", "4 − 4 = 0"] and belt_name(tab) == "A belt of 7 rows"
}

test "the help explains it" {
  tab = open_tab(two_cards_link())
  tab.click("How it works")
  expect tab.has_text(css("dialog"), "give just that card a quarter turn")
}

fn expect_only_turned(tab: BrowserTab, card: Int, reads: Str) {
  expect counts(tab)
    == List<Text>.filled(card - 1, "1 − 1 = 0")
      + [reads]
      + List<Text>.filled(16 - card, "0 − 0 = 0")
}

test "each of sixteen cards can be turned either way by keyboard alone" {
  set_time_limit(120s)
  tab = open_tab(resting_link)
  tab.press_in(css(".belt"), "tab")
  for card in 1..=16 {
    tab.press("enter")
    expect_only_turned(tab, card, "1 − 0 = +1")
    for key in ["left", "space"] { tab.press(key) }
    expect_only_turned(tab, card, "1 − 1 = 0")
    for key in ["right", "down"] { tab.press(key) }
  }

  expect chords_heard() == List.filled_by(32, at => [[Yarn.e4, :c3][at % 2]].list())
  expect tab.is_focused("Turn card 16 forward")
  tab.press("home")
  expect tab.is_focused("Turn card 1 forward")
  for key in ["end", "up", "tab"] { tab.press(key) }
  expect tab.is_focused("Weave")
  tab.press("shift+tab")
  expect tab.is_focused("Turn card 15 forward")
}

test "a button keeps the focus as a row is woven, and as its card reaches the limit" {
  set_time_limit(120s)
  tab = open_tab(two_cards_link())
  tab.press_in("Turn card 1 forward", "r")
  for _ in 0..9 { tab.press("enter") }
  expect counts(tab)[0] == "24 − 0 = +24" and tab.is_focused("Turn card 1 forward")
  for key in ["left", "enter"] { tab.press(key) }
  expect counts(tab)[0] == "24 − 1 = +23"
}

test "the buttons keep one stop for Tab when cards are taken away" {
  tab = open_tab(resting_link)
  tab.click("Turn card 16 back")
  tab.click("Fewer cards")
  expect tab.count(css(".lane [tabindex='0']")) == 1
}

test "on a phone, each of sixteen cards can be turned either way by touch" {
  set_time_limit(120s)
  tab = open_on_phone(resting_link)
  for card in 1..=16 {
    tab.tap("Turn card {card} forward")
    expect_only_turned(tab, card, "1 − 0 = +1")
    tab.tap("Turn card {card} back")
    expect_only_turned(tab, card, "1 − 1 = 0")
  }
}

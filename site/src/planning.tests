import test_tabs { BrowserTab, css, open_tab }
import ./driving { open_at_row }
import ./reading { Listener, stretches, twists }
import ./samples { order_link, two_cards_link }
import ./speaker { Speaker }

with test_tabs, Speaker = Listener {}

// Gives the first letter of each of a group's turns.
fn turns_of(tab: BrowserTab, group: Int) -> Text {
  steps = tab.count(css("#plan .turn")) / group_count
  names = List.filled_by(steps, step => tab.name_of(css("#plan-{group}-{step} .turn")))
  names.map(name => (name.cut_last(' ').1 else "?").first_bytes(1)).join("")
}

fn choose_figure(tab: BrowserTab, group: Str, figure: Str) {
  tab.click("Figures for group {group}")
  tab.click(figure)
}

test "a square goes from forward to back to rest, and its group's gain follows" {
  tab = open_tab("/")
  for (turn, gain) in [("b", "+2"), ("r", "+3"), ("f", "+4")] {
    tab.click(css("#plan-0-1"))
    expect turns_of(tab, 0) == "f{turn}ffbbbbffffffbb"
    expect tab.texts(css(".gain"))[..2] == [gain, "+8"]
  }
}

test "the loom follows a changed step, and lights it" {
  tab = open_tab("/")
  tab.click("New belt")
  expect tab.count(css(".sounding")) == 0
  tab.click(css("#plan-1-0"))
  tab.click("One row")
  expect twists(tab)[..3] == ["−1", "−1", "+1"]
  expect tab.count(css(".sounding")) == 4 and tab.count(css("#plan-1-0 .sounding")) == 1
}

test "each figure does what its name says, to one group" {
  set_time_limit(120s)
  tab = open_tab("/")
  for (figure, turns) in [
    ("Move one step later", "bffffbbbbffffffb"),
    ("Four forward, four back", "ffffbbbbffffbbbb"),
    ("Turn, rest, turn, rest", "frfrfrfrfrfrfrfr"),
    ("Reverse each turn", "brbrbrbrbrbrbrbr"),
    ("Always forward", "ffffffffffffffff"),
    ("Always back", "bbbbbbbbbbbbbbbb"),
  ] {
    choose_figure(tab, "I", figure)
    expect turns_of(tab, 0) == turns
  }

  expect turns_of(tab, 1) == "ffffbbbbffffffff"
}

test "a plan has from one step to sixteen, and may need no unwinding" {
  tab = open_tab("/")
  expect tab.is_disabled("More steps")
  for _ in 0..8 { tab.click("Fewer steps") }
  expect tab.texts(css(".piece p")) == [
    "Your plan makes 1 pass: 8 rows, with no clashes.",
    "The unwinding isn't needed, since this plan undoes its own twist.",
  ]
  tab.click("More steps")
  expect turns_of(tab, 0) == "ffffbbbbb"
  expect tab.texts(css(".piece p.planned"))
    == ["Your plan makes 16 passes: 144 rows, with no clashes."]
  for _ in 0..8 { tab.click("Fewer steps") }
  expect turns_of(tab, 0) == "f" and tab.is_disabled("Fewer steps")
}

test "lowering the limit to the twist that a pass has left starts the unwinding" {
  tab = open_tab("/")
  tab.type("Twist limit", "9")
  expect tab.is_visible("The tightest twist is 8 quarter turns.")
  tab.type("Twist limit", "8")
  expect tab.is_visible("Unwinding, with 8 rows to go.")
}

fn letters(tab: BrowserTab) -> List<Text> { tab.texts(css("[role='tab']")) }

test "a new section copies the one shown, and is edited on its own, up to four" {
  tab = open_tab(two_cards_link(limit: 4))
  expect letters(tab) == ["Section A"] and tab.is_disabled("Remove section A")
  tab.click("Add a section")
  expect turns_of(tab, 1) == "fbr" and tab.is_enabled("Remove section B")
  tab.click("Fewer steps")
  choose_figure(tab, "II", "Always back")
  tab.click("Add a section")
  expect turns_of(tab, 1) == "bb" and tab.texts(css(".gain"))[..2] == ["+2", "−2"]
  tab.click("Section A")
  tab.click("Add a section")
  expect turns_of(tab, 1) == "fbr" and tab.is_disabled("Add a section")
  expect letters(tab) == ["Section A", "Section B", "Section C", "Section D"]

  // The new sections are unused, so the piece is as it was, and it can't do without A.
  expect stretches(tab) == ["A 3", "A 3", "Unwinding 6"]
  tab.click("Section A")
  expect tab.is_disabled("Remove section A")
}

test "choosing which section is shown changes and saves nothing" {
  tab = open_tab(order_link("ABA", limit: 4))
  tab.click("Section B")
  expect turns_of(tab, 0) == "fr" and tab.stored_keys(:local) == []
  tab.click("Undo")
  expect twists(tab).size == 14 and turns_of(tab, 0) == "ffffbbbbffffffbb"
}

test "removing a section removes its entries and closes up the letters, and one Undo restores it" {
  tab = open_tab(order_link("ABA", limit: 4))
  tab.click("Remove section A")
  expect letters(tab) == ["Section A"] and turns_of(tab, 0) == "fr"
  expect stretches(tab) == ["A 2", "A 2", "Unwinding 4"] and tab.is_disabled("Remove section A")
  tab.click("Undo")
  expect letters(tab) == ["Section A", "Section B"] and turns_of(tab, 0) == "fff"
  expect stretches(tab) == ["A 3", "B 2", "Unwinding 4", "A 3", "Unwinding 3"]
}

test "the sounding step is lit only in its own section" {
  tab = open_at_row(order_link("ABA", limit: 4), 5)
  expect tab.count(css(".sounding")) == 0
  tab.click("Section B")
  expect tab.count(css(".sounding")) == 4 and tab.count(css("#plan-0-1 .sounding")) == 1
  tab.click("Add a section")
  expect tab.count(css(".sounding")) == 0
  tab.click("Section B")
  tab.click(css("#plan-0-0"))
  expect tab.count(css(".sounding")) == 4

  // C takes over its letter, but not its light.
  tab.click("Remove section B")
  expect turns_of(tab, 0) == "fr" and tab.count(css(".sounding")) == 0
}

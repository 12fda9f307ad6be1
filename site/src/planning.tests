import test_tabs { BrowserTab, css, open_tab }
import ./reading { Listener, twists }
import ./speaker { Speaker }

with test_tabs, Speaker = Listener {}

// Gives the first letter of each of a group's turns.
fn turns_of(tab: BrowserTab, group: Int) -> Text {
  steps = tab.count(css("#plan .turn")) / group_count
  names = List.filled_by(steps, step => tab.name_of(css("#plan-{group}-{step} .turn")))
  names.map(name => (name.cut_last(' ').1 else "?").first_bytes(1)).join("")
}

fn choose_figure(tab: BrowserTab, group: Str, figure: Str) {
  tab.click("Figures for group {group}")
  tab.click(figure)
}

test "a square goes from forward to back to rest, and its group's gain follows" {
  tab = open_tab("/")
  for (turn, gain) in [("b", "+2"), ("r", "+3"), ("f", "+4")] {
    tab.click(css("#plan-0-1"))
    expect turns_of(tab, 0) == "f{turn}ffbbbbffffffbb"
    expect tab.texts(css(".gain"))[..2] == [gain, "+8"]
  }
}

test "the loom follows a changed step, and lights it" {
  tab = open_tab("/")
  tab.click("New belt")
  expect tab.count(css(".sounding")) == 0
  tab.click(css("#plan-1-0"))
  tab.click("One row")
  expect twists(tab)[..3] == ["−1", "−1", "+1"]
  expect tab.count(css(".sounding")) == 4 and tab.count(css("#plan-1-0 .sounding")) == 1
}

test "each figure does what its name says, to one group" {
  set_time_limit(120s)
  tab = open_tab("/")
  for (figure, turns) in [
    ("Move one step later", "bffffbbbbffffffb"),
    ("Four forward, four back", "ffffbbbbffffbbbb"),
    ("Turn, rest, turn, rest", "frfrfrfrfrfrfrfr"),
    ("Reverse each turn", "brbrbrbrbrbrbrbr"),
    ("Always forward", "ffffffffffffffff"),
    ("Always back", "bbbbbbbbbbbbbbbb"),
  ] {
    choose_figure(tab, "I", figure)
    expect turns_of(tab, 0) == turns
  }

  expect turns_of(tab, 1) == "ffffbbbbffffffff"
}

test "a plan has from one step to sixteen, and may need no unwinding" {
  tab = open_tab("/")
  expect tab.is_disabled("More steps")
  for _ in 0..8 { tab.click("Fewer steps") }
  expect tab.texts(css(".score p")) == [
    "Your plan makes 1 pass: 8 rows, with no clashes.",
    "The unwinding isn't needed, since this plan undoes its own twist.",
  ]
  tab.click("More steps")
  expect turns_of(tab, 0) == "ffffbbbbb"
  expect tab.texts(css(".score p.planned"))
    == ["Your plan makes 16 passes: 144 rows, with no clashes."]
  for _ in 0..8 { tab.click("Fewer steps") }
  expect turns_of(tab, 0) == "f" and tab.is_disabled("Fewer steps")
}

test "lowering the limit to the twist that a pass has left starts the unwinding" {
  tab = open_tab("/")
  tab.type("Twist limit", "9")
  expect tab.is_visible("The tightest twist is 8 quarter turns.")
  tab.type("Twist limit", "8")
  expect tab.is_visible("Unwinding, with 8 rows to go.")
}

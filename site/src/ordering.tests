import test_tabs { BrowserTab, css, open_blank_tab, open_tab, wait }
import ./driving { open_at_row, share, weave_rows }
import ./reading { Listener, belt_name, newest_row, stretches, twists }
import ./samples { order_link, two_cards_link }
import ./speaker { Speaker }

with test_tabs, Speaker = Listener {}

fn order_of(tab: BrowserTab) -> Text {
  List
    .filled_by(tab.count(css(".ordering li")), at => {
      letter(tab.value("Entry {at + 1}").to_int() else panic("that's no section"))
    })
    .join("")
}

// The number of the entry that's lit.
fn being_woven(tab: BrowserTab) -> Text {
  lit = css(".ordering [aria-current='true'] select")
  if tab.count(lit) == 0 { "none" } else { tab.name_of(lit) }
}

test "an order has from one entry to eight, and any can be changed or removed" {
  tab = open_tab(two_cards_link(limit: 4))
  expect order_of(tab) == "A" and tab.is_disabled("Remove entry 1")
  tab.click("Add a section")
  for _ in 0..7 { tab.click("Add an entry") }
  expect order_of(tab) == "ABBBBBBB" and tab.is_disabled("Add an entry")
  tab.type("Entry 3", "A")
  tab.click("Remove entry 1")
  expect order_of(tab) == "BABBBBB"
  for order in ["ABABBBBB", "ABBBBBBB", "ABBBBBB"] {
    tab.click("Undo")
    expect order_of(tab) == order
  }

  tab.click("Redo")
  expect order_of(tab) == "ABBBBBBB"
}

test "sections and an order that were built in the editors outlast a reload, and go in a link" {
  tab = open_tab(two_cards_link(limit: 4))
  tab.click("Add a section")
  tab.click("Fewer steps")
  for square in ["0-1", "0-1", "1-0"] { tab.click(css("#plan-{square}")) }
  for _ in 0..2 { tab.click("Add an entry") }
  tab.type("Entry 3", "A")
  tab.reload()
  link = share(tab)
  expect link == order_link("ABA", limit: 4)
  for page in [tab, open_tab(link, browser: "friend")] {
    expect order_of(page) == "ABA"
    expect stretches(page) == ["A 3", "B 2", "Unwinding 4", "A 3", "Unwinding 3"]
  }

  tab.click("Undo")
  expect order_of(tab) == "ABB"
}

test "old saved designs open as section A alone, including those that Undo reaches" {
  (older, newer) = ("c3e4g4a5s1.f-f-f-f.2.80.roll", two_cards_link(limit: 4)[2..])
  tab = open_blank_tab()
  tab.store(:local, "card-woven-chords.design", "\"{newer}\"")
  tab.store(:local, "card-woven-chords.recent", "\{\"texts\":[\"{older}\",\"{newer}\"]}")
  tab.visit("/")
  expect order_of(tab) == "A" and stretches(tab) == ["A 3", "A 3", "Unwinding 6"]
  tab.click("Undo")
  expect order_of(tab) == "A" and stretches(tab) == ["A 1", "A 1", "Unwinding 2"]
}

test "a link with a bad order is refused like any damaged one" {
  tab = open_tab(order_link(each("", "ABABABABA", "ABC"), limit: 4))
  expect tab.is_visible("That link's design is damaged, so it wasn't opened.")
  expect twists(tab).size == 14
}

test "the entry that's being woven is shown, and none is in an unwinding" {
  tab = open_at_row(order_link("ABA", limit: 4), 0)
  expect being_woven(tab) == "none"
  for (rows, lit, words) in [
    (3, "Entry 1", "Entry 1 of 3."),
    (2, "Entry 2", "Entry 2 of 3."),
    (4, "none", "Entry 3 is next."),
    (3, "Entry 3", "Entry 3 of 3."),
    (3, "none", "Entry 1 is next."),
    (1, "Entry 1", "Entry 1 of 3."),
  ] {
    for _ in 0..rows {
      _ = weave_rows(tab, 1)
      expect being_woven(tab) == lit and tab.texts(css(".doing strong")) == [words]
    }
  }

  tab.click(css("#strip-11"))
  expect being_woven(tab) == "Entry 3"
}

test "adding a second entry between passes unwinds, and then the first entry follows" {
  tab = open_at_row(two_cards_link(limit: 4), 3)
  tab.click("Add an entry")
  expect twists(tab) == ["+3", "0"] and tab.is_visible("Unwinding, with 3 rows to go.")
  _ = weave_rows(tab, 4)
  expect being_woven(tab) == "Entry 1" and twists(tab) == ["+1", "+1"]
}

test "after Unwind now, the entry that was broken off starts again" {
  tab = open_at_row(order_link("ABA", limit: 4), 4)
  tab.click("Unwind now")
  wait(2500ms)
  expect belt_name(tab) == "A belt of 8 rows" and twists(tab) == ["0", "0"]
  _ = weave_rows(tab, 1)
  expect newest_row(tab) == [:e4, :c5] and twists(tab) == ["+1", "−1"]
  expect being_woven(tab) == "Entry 2"
}

test "removing the step that's due ends its entry, and the unwinding and the next entry follow" {
  tab = open_at_row(order_link("ABA", limit: 4), 4)
  tab.click("Section B")
  tab.click("Fewer steps")
  expect tab.is_visible("Unwinding, with 4 rows to go.")
  _ = weave_rows(tab, 5)
  expect being_woven(tab) == "Entry 3" and newest_row(tab) == [:e4, :g3]
}

test "removing the entry that's being woven ends the order, and Undo leaves the belt as it is" {
  tab = open_at_row(order_link("ABA", limit: 4), 10)
  tab.click("Remove entry 3")
  expect tab.texts(css(".doing")) == ["Entry 1 is next. Unwinding, with 1 row to go."]
  _ = weave_rows(tab, 1)
  expect newest_row(tab) == [:c3, :d4]
  _ = weave_rows(tab, 1)
  tab.click("Undo")
  expect order_of(tab) == "ABA" and being_woven(tab) == "Entry 1"
  expect belt_name(tab) == "A belt of 12 rows" and twists(tab) == ["+1", "+1"]
}

test "the entries' letters close up when a section is removed, and open out again on Undo" {
  tab = open_at_row(order_link("CABC", limit: 4).replace(".CABC", "_b-b-b-b.CABC"), 1)
  tab.click("Section B")
  tab.click("Remove section B")
  expect order_of(tab) == "BAB" and stretches(tab)[..3] == ["B 1", "A 3", "B 1"]
  tab.click("Undo")
  expect order_of(tab) == "CABC"
  tab.click("Section A")
  tab.click("Remove section A")
  expect order_of(tab) == "BAB" and stretches(tab)[..2] == ["B 1", "A 2"]
}

test "the newest row's entry is lit whenever the order has it, but not a step that lost its letter" {
  tab = open_at_row(order_link("AB", limit: 24), 4)
  tab.click("Section B")
  expect being_woven(tab) == "Entry 2" and tab.count(css(".sounding")) == 4
  tab.click("Remove section B")
  expect being_woven(tab) == "none" and tab.count(css(".sounding")) == 0
  tab.click("Undo")
  expect tab.is_enabled("Remove section B")
  expect being_woven(tab) == "Entry 2" and tab.count(css(".sounding")) == 0
}

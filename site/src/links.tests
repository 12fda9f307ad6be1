import test_tabs { css, open_blank_tab, open_tab }
import ./driving { choose_pattern, share }
import ./reading { Listener, twists }
import ./samples { friends_link }
import ./speaker { Speaker }

with test_tabs, Speaker = Listener {}

fn first_hole() -> Text { css("#threading-0-0") }

test "a change, a pattern and an Undo each outlast a reload" {
  tab = open_tab("/")
  tab.click(first_hole())
  tab.reload()
  expect tab.texts(first_hole()) == ["E4"]
  choose_pattern(tab, "First Lesson")
  tab.reload()
  expect twists(tab).size == 4
  tab.click("More cards")
  tab.click("Undo")
  tab.reload()
  expect twists(tab).size == 4
}

test "two tabs keep their own looms, and a reload finds the last change, and Undo the one before" {
  (one, other) = (open_tab("/"), open_tab("/"))
  other.click("Fewer cards")
  one.click("More cards")
  other.click("One row")
  expect twists(one).size == 16 and twists(other).size == 12
  expect other.is_enabled("Undo")
  other.reload()
  expect twists(other).size == 16
  other.click("Undo")
  expect twists(other).size == 12 and other.is_disabled("Undo")
}

test "a shared link gives a friend the same design" {
  tab = open_tab("/")
  tab.click("Surprise me")
  link = share(tab)
  expect tab.is_visible("A link to this design has been copied.")
  friend = open_tab(link, browser: "friend")
  expect friend.texts(css(".panel")) == tab.texts(css(".panel"))
}

test "listening to a friend's link doesn't replace one's own design" {
  tab = open_tab("/")
  tab.click(first_hole())
  tab.visit(friends_link)
  tab.click("One row")
  expect twists(tab) == ["+1"]
  tab.visit("/")
  expect twists(tab).size == 14 and tab.texts(first_hole()) == ["E4"]
}

test "a change to a friend's design is kept, and not lost to the link at a reload" {
  tab = open_tab(friends_link)
  tab.click(first_hole())
  tab.reload()
  expect twists(tab).size == 1 and tab.texts(first_hole()) == ["E4"]
}

test "a damaged link says so" {
  tab = open_tab("/#c3e4g4")
  expect tab.is_visible("That link's design is damaged, so it wasn't opened.")
  expect twists(tab).size == 14
}

test "the page works though its storage is damaged and full" {
  tab = open_blank_tab()
  tab.store(:local, "card-woven-chords.design", "\"tangle\"")
  tab.visit("/")
  tab.set_storage_full(true)
  tab.click(first_hole())
  expect twists(tab).size == 14 and tab.texts(first_hole()) == ["E4"]
}

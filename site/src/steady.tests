// What's pressed stays under the pointer, whatever its edit does to the rest of the page.
import test_tabs { BrowserTab, css }
import ./reading {
  Listener, Screen, choose_pattern, desktop, middle_of, open_on, press_at, tablet, twists,
}
import ./speaker { Speaker }

with test_tabs, Speaker = Listener {}

// Scrolls the page until the target is at the bottom of the screen. The top of the screen, which is
// all that a browser keeps still by itself, is then as far from it as can be.
fn bring_just_in_sight(tab: BrowserTab, screen: Screen, target: Str) {
  (page, box) = (tab.bounding_box(css("main")), tab.bounding_box(target))

  // The wheel is turned in the page's margin.
  tab.point_at(css("main"), 2.0, 100.0 - page.y)
  tab.scroll_by(css("main"), 0.0, (box.y + box.height - F64(screen.height)).ceil())
  moved = tab.bounding_box(target)
  expect (moved.y + moved.height - F64(screen.height)).abs() <= 1.0
}

test "two presses in one place make a step of the plan a rest, and change nothing else" {
  set_time_limit(120s)
  screen = each(tablet, Screen { width: 1024, height: 900 })
  tab = open_on(screen, "/")
  choose_pattern(tab, "Weaver's Song")
  bring_just_in_sight(tab, screen, css("#plan"))
  point = middle_of(tab, css("#plan-1-0"))
  for _ in 0..2 { press_at(tab, screen, point) }
  saved = tab.stored(:local, "card-woven-chords.design") else ""
  expect saved.contains(".ffffffff-rfffffff-ffffffff-rrrrrrrr_")
}

test "three presses in one place add six cards, and three more take them away" {
  set_time_limit(120s)
  screen = each(desktop, tablet)
  tab = open_on(screen, "/")
  choose_pattern(tab, "First Lesson")
  bring_just_in_sight(tab, screen, "More cards")
  for (button, cards) in [("More cards", 10), ("Fewer cards", 4)] {
    point = middle_of(tab, button)
    for _ in 0..3 { press_at(tab, screen, point) }
    expect twists(tab).size == cards
  }
}

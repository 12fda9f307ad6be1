import test_tabs { css, open_tab }
import ./driving { open_at_row, weave_rows }
import ./reading { Listener, counts }
import ./samples { full_order_link, two_cards_link }

with test_tabs

test "README.md's example runs as shown" with Speaker = Listener {} {
  tab = open_at_row(two_cards_link(limit: 3), 0)
  rows: List<(Text, Text, Text)> = [
    ("E4 G3", "1 − 0 = +1", "1 − 0 = +1"),
    ("G4 D4", "2 − 0 = +2", "1 − 1 = 0"),
    ("A5 D4", "3 − 0 = +3", "1 − 1 = 0"),
    ("G4 D4", "3 − 1 = +2", "1 − 1 = 0"),
    ("E4 D4", "3 − 2 = +1", "1 − 1 = 0"),
    ("C3 D4", "3 − 3 = 0", "1 − 1 = 0"),
  ]
  for (notes, first, second) in rows {
    expect weave_rows(tab, 1)[0].map(yarn => yarn.label()).join(" ") == notes
    expect counts(tab) == [first, second]
  }

  expect tab.count(css(".belt .woven:nth-last-child(-n + 3) .unwinds")) == 3
  expect tab.count(css(".belt .unwinds")) == 3
}

test "the whole piece is drawn and described" {
  tab = open_tab("/")
  expect tab.count(css(".piece .planned .woven")) == 32
  expect tab.count(css(".piece .unwinding .woven")) == 16
  expect tab.texts(css(".piece p")) == [
    "Your plan makes 2 passes: 32 rows, with no clashes.",
    "The unwinding takes 16 rows, with no clashes. Turning straight back would have 2.",
  ]
}

test "the page survives random use" {
  set_time_limit(240s)
  tab = open_tab("/")
  tab.run_random_steps(40)
}

test "the page survives random use of four sections and eight entries, in a narrow window" {
  set_time_limit(240s)
  tab = open_tab(full_order_link)
  tab.resize(320, 740)
  tab.run_random_steps(60)
}

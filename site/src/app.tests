import test_tabs { css, open_tab }
import ./samples { two_cards }

with test_tabs

test "the whole piece is drawn and described" {
  tab = open_tab("/")
  expect tab.count(css(".score .planned .woven")) == 32
  expect tab.count(css(".score .unwinding .woven")) == 16
  expect tab.texts(css(".score p")) == [
    "Your plan makes 2 passes: 32 rows, with no clashes.",
    "The unwinding takes 16 rows, with no clashes. Turning straight back would have 2.",
  ]
}

test "the page fits a phone, even with the most cards" {
  set_time_limit(120s)
  tab = open_tab("/")
  tab.click("More cards")
  tab.resize(360, 740)
  expect not tab.overflows_horizontally(css("html"))
}

test "the page survives random use" {
  set_time_limit(240s)
  tab = open_tab("/")
  tab.run_random_steps(40)
}

test "the page survives random use of four sections and eight entries, and fits a phone" {
  set_time_limit(240s)
  tab = open_tab("/#{two_cards}.f-b-r-r_fr-bb-rr-rr_b-f-r-r_r-r-r-r.ABCDABCD.2.80.roll")
  tab.resize(320, 740)
  expect not tab.overflows_horizontally(css("html"))
  tab.run_random_steps(60)
}

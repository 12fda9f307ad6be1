import test_tabs { css, open_tab }
import ./samples { full_order_link }

with test_tabs

test "the whole piece is drawn and described" {
  tab = open_tab("/")
  expect tab.count(css(".piece .planned .woven")) == 32
  expect tab.count(css(".piece .unwinding .woven")) == 16
  expect tab.texts(css(".piece p")) == [
    "Your plan makes 2 passes: 32 rows, with no clashes.",
    "The unwinding takes 16 rows, with no clashes. Turning straight back would have 2.",
  ]
}

test "the page survives random use" {
  set_time_limit(240s)
  tab = open_tab("/")
  tab.run_random_steps(40)
}

test "the page survives random use of four sections and eight entries, in a narrow window" {
  set_time_limit(240s)
  tab = open_tab(full_order_link)
  tab.resize(320, 740)
  tab.run_random_steps(60)
}

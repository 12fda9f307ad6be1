import test_tabs { css, open_tab }

with test_tabs

test "the whole piece is drawn and described" {
  tab = open_tab("/")
  expect tab.count(css(".score .planned .woven")) == 32
  expect tab.count(css(".score .unwinding .woven")) == 16
  expect tab.texts(css(".score p")) == [
    "Your plan makes 2 passes: 32 rows, with no clashes.",
    "The unwinding takes 16 rows, with no clashes. Turning straight back would have 2.",
  ]
}

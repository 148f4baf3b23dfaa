import test_tabs { css, open_tab }

with test_tabs

test "the first shelf shows its letters, their weights and each side's total" {
  tab = open_tab("/")
  expect tab.texts(css(".tile .letter")) == ["T", "E", "A", "P", "O", "T"]
  expect tab.texts(css(".tile .weight")) == ["2", "1", "1", "3", "1", "2"]
  expect tab.texts(css(".total.left")) == ["4"] and tab.texts(css(".total.right")) == ["6"]
}

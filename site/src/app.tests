import test_tabs { css, open_tab }

with test_tabs

test "the page opens on an invented class" {
  tab = open_tab("/")
  expect tab.count(css(".smile")) == 24
}

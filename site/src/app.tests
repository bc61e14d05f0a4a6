import test_tabs { css, open_tab }

with test_tabs

test "the puppet hangs from three hands" {
  tab = open_tab("/")
  expect tab.count(css(".puppet")) == 1 and tab.count(css(".hand")) == 3
}

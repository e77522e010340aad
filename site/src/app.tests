import test_tabs { css, open_tab }

with test_tabs

test "the first screen shows a hall, with an area for each of its drains" {
  tab = open_tab("/")
  expect tab.count(css(".catchment")) == 3 and tab.count(css(".water")) == 2
}

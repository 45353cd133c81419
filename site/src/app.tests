import test_tabs { css, open_tab, wait }

with test_tabs

test "the first screen acts out a glimpse" {
  tab = open_tab("/")
  expect tab.texts(css("h1")) == ["The Color of That Window"]
  expect tab.count(css(".window")) == 42 and tab.count(css(".light")) == 8
  wait(4.5s)
  expect tab.count(css(".light")) == 0 and tab.count(css(".outline")) == 1
  wait(2s)
  expect tab.count(css(".light")) == 8 and tab.count(css(".outline")) == 0
}

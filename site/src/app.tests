import test_tabs { css, open_tab }

with test_tabs

test "the first screen says what the page is" {
  tab = open_tab("/")
  expect tab.texts(css("h1")) == ["Before the Neon Fades"]
  expect tab.count(css(".motel-sign .letter")) == 12
}

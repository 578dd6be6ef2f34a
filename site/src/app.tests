import test_tabs { css, open_tab }
import ./player { LargeWindow }

with test_tabs, Viewport = LargeWindow {}

test "the first screen says what the page is" {
  tab = open_tab("/")
  expect tab.texts(css("h1")) == ["Before the Neon Fades"]
  expect tab.count(css(".motel-sign .letter")) == 12
}

test "the first screen and the warm-up fit a narrow phone" {
  tab = open_tab("/")
  tab.resize(340, 640)
  expect not tab.overflows_horizontally(css("html"))
  tab.click("Check in")
  expect not tab.overflows_horizontally(css("html"))
}

test "nothing that someone does at random breaks the page" {
  set_time_limit(120s)
  open_tab("/").run_random_steps(40)
}

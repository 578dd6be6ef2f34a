import test_tabs { BrowserTab, css, open_tab }
import ./player { LargeWindow, give, see_nothing, watch }

with test_tabs, Viewport = LargeWindow {}

test "the first screen says what the page is" {
  tab = open_tab("/")
  expect tab.texts(css("h1")) == ["Before the Neon Fades"]
  expect tab.count(css(".motel-sign .letter")) == 12
}

fn pit_stop() -> BrowserTab {
  tab = open_tab("/")
  tab.set_frame_rate(20)
  for button in ["Pit stop", "Check in", "Skip warm-up"] { tab.click(button) }
  expect tab.is_visible("0 of 12 read")
  tab
}

test "README.md's example of a player who sees nothing runs as shown" {
  set_time_limit(120s)
  tab = pit_stop()
  see_nothing(tab, 12)
  tab.click("See your results")
  expect tab.texts(css("h1, .verdict")) == [
    "You had 0.0 letters as the sign went dark, and 0.0 a second later.",
    "That's close to blind guessing, so there's no fade to measure.",
  ]
}

test "README.md's example of a player whose letters fade runs as shown" {
  set_time_limit(120s)
  tab = pit_stop()
  for _ in 0..12 {
    seen = watch(tab)
    give(tab, seen.asked().first_bytes(match seen.delay_ms {
      50 => 3
      1000 => 1
      else => 2
    }))
  }

  tab.click("See your results")
  expect tab.texts(css("h1, .verdict")) == [
    "You had 9.0 letters as the sign went dark, and 3.0 a second later.",
    "Half of what faded was gone in about 200 ms.",
  ]
}

test "the first screen and the warm-up fit a narrow phone" {
  tab = open_tab("/")
  tab.resize(340, 640)
  expect not tab.overflows_horizontally(css("html"))
  tab.click("Check in")
  expect not tab.overflows_horizontally(css("html"))
}

test "nothing that someone does at random breaks the page" {
  set_time_limit(120s)
  open_tab("/").run_random_steps(40)
}

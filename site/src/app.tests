import json
import test_tabs { css, open_tab, wait }
import ./examples { fading_answers, finished_run, run_up_to, trial }
import ./player { LargeWindow, check_in, give, has_arrow, play_elsewhere, saved_run, watch }

with test_tabs, Viewport = LargeWindow {}

test "the first screen says what the page is" {
  tab = open_tab("/")
  expect tab.texts(css("h1")) == ["Before the Neon Fades"]
  expect tab.count(css(".motel-sign .letter")) == 12
}

test "the length of the stay sets the number of signs" {
  (stay, signs) = each(("Pit stop", 12), ("One night", 24), ("Long weekend", 48))
  tab = open_tab("/")
  tab.click(stay)
  tab.click("Check in")
  tab.click("Skip warm-up")
  expect tab.is_visible("0 of {signs} read")
}

test "starting over asks first" {
  tab = check_in()
  give(tab, watch(tab).asked())
  tab.click("Take a break")
  tab.click("Start over")
  tab.press("escape")
  expect tab.is_visible("Carry on")
  tab.click("Start over")
  tab.click("Forget them")
  expect tab.is_visible("Check in")
}

test "two tabs that flash at once get one arrow, and it's answered once" {
  first = check_in()
  give(first, watch(first).asked())
  second = open_tab("/")
  second.click("Carry on")
  first.press("enter")
  second.press("enter")
  wait(4s)
  expect has_arrow(first) != has_arrow(second)
  give(if has_arrow(first) { first } else { second }, "B")
  expect not (first.is_visible(css(".marks")) and second.is_visible(css(".marks")))
  expect saved_run(first).left_out == 0
  expect first.is_visible("2 of 24 read") and second.is_visible("2 of 24 read")
}

test "a tab that missed another's arrow asks neither that question nor its own" {
  tab = check_in()
  var run = saved_run(tab)
  expect run.ask(trial(:long, :bottom, "").question)
  tab.press("enter")
  play_elsewhere(tab, run)
  wait(3s)
  expect not has_arrow(tab) and saved_run(tab) == run
  tab.click("Light the sign")
  expect tab.has_text(css(".message"), "was interrupted")
  expect saved_run(tab).trials == [] and saved_run(tab).left_out == 1
}

test "the warm-up speeds up to the real flash, and doesn't count" {
  tab = open_tab("/")
  tab.set_frame_rate(20)
  tab.click("Check in")
  for index, ms in [1000, 350, 100] {
    expect tab.is_visible("Warm-up {index + 1} of 3")
    seen = watch(tab)
    expect seen.flash_ms == ms
    give(tab, seen.asked())
    expect tab.is_visible("4 of 4 in place")
    tab.click("Go on")
  }

  expect tab.is_visible("0 of 24 read")
}

test "a break in the warm-up begins no run, and checking in again starts the warm-up afresh" {
  tab = open_tab("/")
  tab.set_frame_rate(20)
  for button in ["Long weekend", "Check in"] { tab.click(button) }
  give(tab, watch(tab).asked())
  for button in ["Go on", "Take a break"] { tab.click(button) }
  expect tab.is_visible("Check in") and not tab.screen().contains("Welcome back")
  for button in ["Pit stop", "Check in"] { tab.click(button) }
  expect tab.is_visible("Warm-up 1 of 3")
  tab.click("Skip warm-up")
  expect tab.is_visible("0 of 12 read")
}

test "the warm-up gives way, with no apology, to a run that begins in another tab" {
  tab = open_tab("/")
  tab.set_frame_rate(20)
  tab.click("Check in")
  _ = watch(tab)
  tab.store(:local, "run", json.encode(run_up_to(3, 3)))
  expect tab.is_visible("3 of 12 read") and tab.is_visible("Light the sign")
}

test "a warm-up sign that's lost isn't counted as left out" {
  tab = open_tab("/")
  tab.click("Check in")
  tab.press("enter")
  tab.hide()
  tab.show()
  expect tab.is_visible("That one doesn't count") and saved_run(tab).left_out == 0
}

test "the first screen and the warm-up fit a narrow phone" {
  tab = open_tab("/")
  tab.resize(340, 640)
  expect not tab.overflows_horizontally(css("html"))
  tab.click("Check in")
  expect not tab.overflows_horizontally(css("html"))
}

test "nothing that someone does at random breaks the page" {
  set_time_limit(120s)
  open_tab("/").run_random_steps(40)
}

test "checking in keeps a run that was played in another tab meanwhile" {
  tab = open_tab("/")
  run = finished_run(fading_answers)
  play_elsewhere(tab, run)
  tab.click("Check in")
  expect saved_run(tab) == run
  expect tab.is_visible("Welcome back. You've read 12 of 12 signs.")
}

test "starting over asks again if more signs were read while it was asking" {
  first = check_in()
  give(first, watch(first).asked())
  first.click("Take a break")
  first.click("Start over")
  second = open_tab("/")
  second.click("Carry on")
  second.set_frame_rate(20)
  give(second, watch(second).asked())

  expect first.is_visible("This forgets the 1 sign that you've read.")
  first.click("Forget them")
  expect saved_run(first).trials.size == 2
  expect first.is_visible("This forgets the 2 signs that you've read.")
  first.click("Forget them")
  expect first.is_visible("Check in") and second.is_visible("Check in")
}

test "an answer that comes too late isn't marked, and isn't taken for the waiting question's" {
  tab = check_in()
  seen = watch(tab)
  play_elsewhere(tab, run_up_to(12, 11))
  give(tab, seen.asked())
  expect tab.has_text(css(".message"), "was interrupted") and saved_run(tab) == run_up_to(12, 11)
  tab.click("Light a fresh sign")
  expect saved_run(tab).left_out == 1
  give(tab, watch(tab).asked())
  expect tab.is_visible("4 of 4 in place") and tab.is_visible("12 of 12 read")
}

type Point = before_flash | looking_away | answering | marked

test "whenever a tab falls behind, it marks only what it keeps, and can finish the run" {
  set_time_limit(120s)
  (asked, answered) = each((11, 10), (11, 11), (12, 11), (12, 12))
  point = each(Point.before_flash, Point.looking_away, Point.answering, Point.marked)
  tab = check_in()
  if point is :answering | :marked { _ = watch(tab) }
  if point == :marked { give(tab, "-") }
  elsewhere = run_up_to(asked, answered)
  play_elsewhere(tab, elsewhere)
  if point == :looking_away {
    tab.press("enter")
    tab.hide()
    tab.show()
  }

  for _ in 0..7 {
    if tab.count(css(".keypad")) == 1 {
      read_before = saved_run(tab).trials.size
      give(tab, "B")
      expect tab.count(css(".marks")) == saved_run(tab).trials.size - read_before
    } else if tab.count(css(".stage")) == 1 {
      tab.press("enter")
      wait(2500ms)
    }
  }

  expect tab.count(css(".results")) == 1
  expect saved_run(tab).trials[..answered] == elsewhere.trials
}

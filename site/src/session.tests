// Starting a run, its warm-up, and starting over.
import test_tabs { open_tab }
import ./player { LargeWindow, check_in, give, saved_run, watch }
import ./viewport { Viewport }

with test_tabs, Viewport = LargeWindow {}

test "the length of the stay sets the number of signs" {
  (stay, signs) = each(("Pit stop", 12), ("One night", 24), ("Long weekend", 48))
  tab = open_tab("/")
  tab.click(stay)
  tab.click("Check in")
  tab.click("Skip warm-up")
  expect tab.is_visible("0 of {signs} read")
}

test "starting over asks first" {
  tab = check_in()
  give(tab, watch(tab).asked())
  tab.click("Take a break")
  tab.click("Start over")
  tab.press("escape")
  expect tab.is_visible("Carry on")
  tab.click("Start over")
  tab.click("Forget them")
  expect tab.is_visible("Check in")
}

test "the warm-up speeds up to the real flash, and doesn't count" {
  tab = open_tab("/")
  tab.set_frame_rate(20)
  tab.click("Check in")
  for index, ms in [1000, 350, 100] {
    expect tab.is_visible("Warm-up {index + 1} of 3")
    seen = watch(tab)
    expect seen.flash_ms == ms
    give(tab, seen.asked())
    expect tab.is_visible("4 of 4 in place")
    tab.click("Go on")
  }

  expect tab.is_visible("0 of 24 read")
}

test "a break in the warm-up begins no run, and checking in again starts the warm-up afresh" {
  tab = open_tab("/")
  tab.set_frame_rate(20)
  for button in ["Long weekend", "Check in"] { tab.click(button) }
  give(tab, watch(tab).asked())
  for button in ["Go on", "Take a break"] { tab.click(button) }
  expect tab.is_visible("Check in") and not tab.screen().contains("Welcome back")
  for button in ["Pit stop", "Check in"] { tab.click(button) }
  expect tab.is_visible("Warm-up 1 of 3")
  tab.click("Skip warm-up")
  expect tab.is_visible("0 of 12 read")
}

test "a warm-up sign that's lost isn't counted as left out" {
  tab = open_tab("/")
  tab.click("Check in")
  tab.press("enter")
  tab.hide()
  tab.show()
  expect tab.is_visible("That one doesn't count") and saved_run(tab).left_out == 0
}

import test_tabs { css }
import ./examples { fading_answers, finished_run }
import ./letters { Tube }
import ./player { open_results }

with test_tabs

test "confused pairs are listed with their counts and their tubes" {
  tab = open_results(finished_run(fading_answers))
  expect tab.texts(css(".tally")) == [
    "You got 27 letters in place, put 2 in the wrong spot, left 12 blank, and took 7 for another letter.",
  ]
  expect tab.texts(css(".mixups li")) == [
    "P read as R, 3 times Only the leg tells them apart.",
    "C read as G G read as C Only the spur tells them apart.",
    "B read as R Both have the left post and the upper loop.",
    "K read as X They have no tube in common.",
  ]

  // In the first pair, the R's leg is all that's amber.
  amber = css(".mixups li:first-child svg > g:last-child .gas-amber .core")
  expect tab.attribute(amber, "d") == Tube.leg.path
}

test "a player who confused nothing is told so" {
  tab = open_results(finished_run(List.filled(12, "")))
  expect tab.is_visible("You never took one shape for another.")
}

test "a long list starts short" {
  tab = open_results(finished_run(List.filled(12, "ZZZZ")))
  expect tab.count(css(".mixups li")) == 8
  tab.click("Show all 12 pairs")
  expect tab.count(css(".mixups li")) == 12
}

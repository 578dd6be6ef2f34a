import test_tabs { css }
import ./examples { fading_answers, finished_run, right_answers }
import ./letters { Tube }
import ./player { open_results }

with test_tabs

test "confused pairs are listed with their counts and their tubes" {
  tab = open_results(finished_run(fading_answers))
  expect tab.texts(css(".tally")) == [
    "You got 27 letters in place, put 2 in the wrong spot, left 12 blank, and took 7 for another letter.",
  ]
  expect tab.texts(css(".mixups li")) == [
    "P read as R, 3 times Only the leg tells them apart.",
    "C read as G G read as C Only the spur tells them apart.",
    "B read as R Both have the left post and the upper loop.",
    "K read as X They have no tube in common.",
  ]

  // In the first pair, the R's leg is all that's amber.
  amber = css(".mixups li:first-child svg > g:last-child .gas-amber .core")
  expect tab.attribute(amber, "d") == Tube.leg.path
}

test "reading the wrong row has its own count, and confuses no shapes" {
  tab = open_results(finished_run(["GHJK"] + right_answers[1..]))
  expect tab.count(css(".mixups li")) == 0
  expect tab.texts(css(".tally")) == [
    "You got 44 letters in place, put 0 in the wrong spot, read 4 from the wrong row, left 0 blank, and took 0 for another letter.",
  ]
}

test "a letter from another row is still a confusion if it's from another column too" {
  tab = open_results(finished_run(["BMCG"] + right_answers[1..]))
  expect tab.texts(css(".mixups li strong")) == ["F read as G"]
}

test "a player who confused nothing is told so" {
  tab = open_results(finished_run(List.filled(12, "")))
  expect tab.is_visible("You never took one shape for another.")
}

test "a long list starts short" {
  tab = open_results(finished_run(List.filled(12, "ZZZZ")))
  expect tab.count(css(".mixups li")) == 8
  tab.click("Show all 12 pairs")
  expect tab.count(css(".mixups li")) == 12
}

import random
import test_tabs { css }
import ./examples { fading_answers, finished_run, right_answers }
import ./letters { Tube }
import ./player { open_results }

with test_tabs

test "confused pairs are listed with their counts and their tubes" {
  tab = open_results(finished_run(fading_answers))
  expect tab.texts(css(".tally")) == [
    "You got 27 letters in place, put 2 in the wrong spot, read 0 from the wrong row, left 12 blank, and took 7 for another letter.",
  ]
  expect tab.texts(css(".mixups li")) == [
    "P read as R, 3 times Only the leg tells them apart.",
    "C read as G G read as C Only the spur tells them apart.",
    "B read as R Both have the left post and the upper loop.",
    "K read as X They have no tube in common.",
  ]

  // In the first pair, the R's leg is all that's amber.
  amber = css(".mixups li:first-child svg > g:last-child .gas-amber .core")
  expect tab.attribute(amber, "d") == Tube.leg.path
}

test "reading the wrong row has its own count, and confuses no shapes" {
  tab = open_results(finished_run(["GHJK"] + right_answers[1..]))
  expect tab.count(css(".mixups li")) == 0
  expect tab.texts(css(".tally")) == [
    "You got 44 letters in place, put 0 in the wrong spot, read 4 from the wrong row, left 0 blank, and took 0 for another letter.",
  ]
}

test "a letter from another row is still a confusion if it's from another column too" {
  tab = open_results(finished_run(["BMCG"] + right_answers[1..]))
  expect tab.texts(css(".mixups li strong")) == ["F read as G"]
}

// Each letter that's typed is made to be of a known kind, by where on the sign it's taken from.
test "each letter that was asked for is in just one count of the tally, and the right one" {
  var rng = random.new(each(0..8)), answers = List<Text>(), counts = [0; 5]
  for index in 0..12 {
    var typed = ""
    for column in 0..4 {
      other_row = (index + 1 + rng.below(2)) % 3
      other_column = (column + 1 + rng.below(3)) % 4
      (own, other) = (right_answers[index], right_answers[other_row])
      kinds = [
        own[column..column + 1],
        own[other_column..other_column + 1],
        other[column..column + 1],
        "-",
        if rng.chance(0.5) { other[other_column..other_column + 1] } else { "Z" },
      ]
      kind = rng.below(5)
      typed.add(kinds[kind])
      counts[kind] += 1
    }

    answers.push(typed)
  }

  tab = open_results(finished_run(answers))
  expect tab.texts(css(".tally")).join("").words().list().filter_map(word => word.to_int())
    == counts
}

test "a player who confused nothing is told so" {
  tab = open_results(finished_run(List.filled(12, "")))
  expect tab.is_visible("You never took one shape for another.")
}

test "a long list of confusions starts short" {
  tab = open_results(finished_run(List.filled(12, "ZZZZ")))
  expect tab.count(css(".mixups li")) == 8
  tab.click("Show all 12 pairs")
  expect tab.count(css(".mixups li")) == 12
}

import ./examples { trial }

test "three letters of a row of four stand for nine of the twelve" {
  trials = [
    trial(:short, :top, "BCDF"),
    trial(:long, :top, "B---"),
    trial(:short, :middle, "GHJX"),
    trial(:short, :bottom, "LMPN"),
  ]

  found = estimate(trials, :short) else panic("three trials have this delay")
  expect (found.right, found.asked, found.available) == (9, 12, 900)

  // The scores 4, 3 and 2 stand for 12, 9 and 6 letters, whose standard error is the root of 3.
  expect found.error().to_fixed(1) == "173.2"
  expect estimate(trials, :medium) is none
}

expect in_letters(0) == "0.0"
expect in_letters(874) == "8.7"
expect in_letters(875) == "8.8"
expect in_letters(995) == "10.0"

fn estimate_from(scores: [Int]) -> Estimate {
  trials = scores.map(score => trial(:short, :top, "BCDF".first_bytes(score)))
  estimate(trials, :short) else panic("there are scores")
}

// Each word has a digit for each sign's score at one delay.
fn trend_of(scores: Str) -> Trend {
  trend(scores.words().list().map(word => estimate_from(word.bytes.map(digit => Int(digit - '0')))))
}

test "a fade is only called clear when it's more than luck would explain" {
  // Both go from 9 letters to 4, with combined errors of 2.0 and 2.6.
  expect trend_of("432 322 221 211") == :clear_fade
  expect trend_of("432 322 221 220") == :possible_fade
  expect trend_of("222211 333333 222211 222111") == :no_fade
  expect trend_of("111 211 221 222") == :no_fade
  expect trend_of("100 000 100 000") == :nothing_read
}

// Every way to score on this many signs, apart from their order.
fn all_scores(signs: Int, most: Int = 4) -> List<List<Int>> {
  if signs == 0 { return [[]] }
  var all = List<List<Int>>()
  for first in 0..=most {
    for rest in all_scores(signs - 1, most: first) { all.push([first] + rest) }
  }

  all
}

// Of n scores, the square of the mean's standard error is this over 2 * n * n * (n - 1).
fn disagreement(scores: [Int]) -> Int {
  scores.sum(one => scores.sum(other => (one - other) * (one - other)))
}

test "in any run of up to 36, a fade could be luck just when it's within twice the combined error" {
  signs = each(3, 6, 9)
  ways =
    all_scores(signs).map(scores => (estimate_from(scores), scores.sum(), disagreement(scores)))
  var ties = 0
  for (first, first_total, first_disagreement) in ways {
    for (last, last_total, last_disagreement) in ways {
      verdict = trend([first, last])
      if verdict is :nothing_read | :no_fade { continue }
      drop = first_total - last_total
      past_limit = drop * drop * (signs - 1) - 2 * (first_disagreement + last_disagreement)
      expect (verdict == :possible_fade) == (past_limit <= 0)
      if past_limit == 0 { ties += 1 }
    }
  }

  expect ties > 0
}

import ./examples { estimate_from, trial }

test "three letters of a row of four stand for nine of the twelve" {
  trials = [
    trial(:short, :top, "BCDF"),
    trial(:long, :top, "B---"),
    trial(:short, :middle, "GHJX"),
    trial(:short, :bottom, "LMPN"),
  ]

  found = estimate(trials, :short) else panic("three trials have this delay")
  expect (found.right, found.asked, found.available) == (9, 12, 900)

  // The scores 4, 3 and 2 stand for 12, 9 and 6 letters, whose standard error is the root of 3.
  expect found.sample().error().to_fixed(1) == "173.2"
  expect estimate(trials, :medium) is none
}

expect in_letters(0) == "0.0"
expect in_letters(874) == "8.7"
expect in_letters(875) == "8.8"
expect in_letters(995) == "10.0"

// Each word has a digit for each sign's score at one delay.
fn verdict_for(scores: Str) -> Verdict {
  verdict_of(
    scores.words().list().map(word => estimate_from(word.bytes.map(digit => Int(digit - '0'))))
  )
}

test "a fade is only called clear when it's more than luck would explain" {
  // Both go from 9 letters to 4, with combined errors of 2.0 and 2.6.
  expect verdict_for("432 322 221 211") == :clear_fade
  expect verdict_for("432 322 221 220") == :possible_fade
  expect verdict_for("222211 333333 222211 222111") == :no_fade
  expect verdict_for("111 211 221 222") == :no_fade
  expect verdict_for("100 000 100 000") == :nothing_read
}

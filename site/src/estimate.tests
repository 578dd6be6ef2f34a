import ./examples { trial }

test "three letters of a row of four stand for nine of the twelve" {
  trials = [
    trial(:short, :top, "BCDF"),
    trial(:long, :top, "B---"),
    trial(:short, :middle, "GHJX"),
    trial(:short, :bottom, "LMPN"),
  ]

  found = estimate(trials, :short) else panic("three trials have this delay")
  expect (found.right, found.asked, found.available) == (9, 12, 900)

  // The scores 4, 3 and 2 stand for 12, 9 and 6 letters, whose standard error is the root of 3.
  expect found.error.to_fixed(1) == "173.2"
  expect estimate(trials, :medium) is none
}

expect in_letters(0) == "0.0"
expect in_letters(874) == "8.7"
expect in_letters(875) == "8.8"
expect in_letters(995) == "10.0"

fn trend_of(amounts: [Amount], error: F64) -> Trend {
  trend(amounts.map(available => Estimate { delay: :short, right: 0, asked: 0, available, error }))
}

test "a fade is only called clear when it's more than luck would explain" {
  expect trend_of([900, 700, 500, 400], 170.0) == :clear_fade
  expect trend_of([900, 700, 500, 400], 180.0) == :possible_fade
  expect trend_of([500, 900, 500, 450], 0.0) == :no_fade
  expect trend_of([300, 400, 500, 600], 0.0) == :no_fade
  expect trend_of([100, 0, 100, 0], 0.0) == :nothing_read
}

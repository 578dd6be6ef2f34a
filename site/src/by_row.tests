import ./examples { fading_answers, finished_run, run_with_rows, trial }

test "a row's score is its letters in place, at all four delays" {
  trials = finished_run(fading_answers).trials
  expect row_score(trials, :top) == RowScore { right: 8, asked: 16 }
  expect row_score(trials, :middle) == RowScore { right: 12, asked: 16 }
  expect row_score(trials, :bottom) == RowScore { right: 7, asked: 16 }
}

fn ahead(rounds: Int, in_place: [Int]) -> Row? {
  row_well_ahead(run_with_rows(rounds, in_place).trials)
}

test "a row is well ahead from exactly 25 points, however long the run is" {
  expect ahead(1, [12, 8, 8]) == :top and ahead(1, [11, 8, 8]) is none
  expect ahead(2, [0, 8, 0]) == :middle and ahead(2, [0, 7, 0]) is none

  // A lead of 79 letters in 320 would round to 25 points.
  expect ahead(20, [240, 240, 320]) == :bottom and ahead(20, [241, 240, 320]) is none
}

test "a row is well ahead only if it beats each of the others" {
  expect ahead(1, each([12, 9, 0], [12, 0, 9], [16, 16, 0], [16, 16, 16], [0, 0, 0])) is none
}

test "no row is ahead of one that was never asked for" {
  expect row_well_ahead([]) is none
  expect row_well_ahead([trial(:short, :top, "BCDF"), trial(:short, :middle, "")]) is none
}

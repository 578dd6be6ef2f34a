import random { Rng }
import ./deck { pick_delay, pick_row }
import ./examples { trial, with_trials }

// Plays one trial as the page does, and returns its delay and its row.
fn play(edit run: Run, edit rng: Rng) -> (Delay, Row) {
  delay = pick_delay(run, edit rng) else panic("no delay is owed")
  row = pick_row(run, delay, edit rng) else panic("no row is owed")
  run = with_trials(run, [trial(delay, row, "")])
  (delay, row)
}

test "a run ends after just its length, however many showings are left out" (seed: u32) {
  rounds = each(1, 2, 4)
  var run = Run(rounds), rng = random.new(seed)
  for _ in 0..rounds * 12 {
    expect not run.is_complete()
    if rng.chance(0.3) { run.leave_out() }
    _ = play(edit run, edit rng)
  }

  expect run.is_complete() and run.length() == run.trials.size
  expect pick_delay(run, edit rng) is none
}

test "at every point in a run, each delay is as likely to bring one row as another" {
  var times_seen = Map<(Int, Delay, Row), Int>(), rng = random.new(1)
  for _ in 0..2400 {
    var run = Run(1)
    for position in 0..12 {
      (delay, row) = play(edit run, edit rng)
      times_seen.get_or_insert((position, delay, row), 0) += 1
    }
  }

  // Each count should be near 200, with a standard deviation of 14.
  expect times_seen.size == 144
  expect times_seen.all((_, count) => 145 <= count <= 255)
}

test "only a finished run can be extended, and it then needs a whole round more" {
  var run = Run(1), rng = random.new(7)
  run.extend()
  expect run.length() == 12
  for _ in 0..12 { _ = play(edit run, edit rng) }
  run.extend()
  expect run.length() == 24 and not run.is_complete()
  for _ in 0..12 { _ = play(edit run, edit rng) }
  expect run.is_complete()
}

// The tally, which counts the letters that got each mark.
import ./scoring { Mark }
import ./trial { Trial }

// Returns how many of the letters that were asked for got this mark.
pub fn count_marks(trials: [Trial], wanted: Mark) -> Int {
  claim result == trials.sum(trial => trial.marks().count(given => given == wanted))

  trials.flat_map(trial => trial.marks()).count(given => given == wanted)
}

// Each letter that was asked for is in just one of the five counts.
pub proof fn counts_add_up(trials: [Trial]) {
  claim count_marks(trials, :right)
      + count_marks(trials, :misplaced)
      + count_marks(trials, :wrong_row)
      + count_marks(trials, :blank)
      + count_marks(trials, :wrong)
    == 4 * trials.size

  if trials.size > 0 { counts_add_up(trials[1..]) }
}

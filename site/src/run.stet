// A run of trials, in which each delay tests every row equally often.
//
// There's no list of trials to come. What's left is worked out from what's been asked, so a showing
// that's left out uses nothing up, and a row needn't be chosen until its arrow is due.
import json { Json }
import ./balance {
  Rounds, begins_balanced, delays_add_up, max_rounds, round_size, rows_add_up, times_asked,
}
import ./sign { Cue, Row }
import ./timing { Delay, Glimpse }
import ./trial { Question, Trial, WholeTrial }

part questions, restarting, sharpening, whole

pub type Run {
  pub readonly rounds: Rounds,
  pub readonly trials: List<Trial> = [],

  // This is saved so that, if the page that flashed it doesn't answer, another can leave it out.
  pub readonly waiting: Question? = none,
  pub readonly left_out: Size = 0,

  // A run has still begun if the only question that it's asked was left out.
  pub readonly was_interrupted: Bool = false,

  // The trials alone can't tell this, since a longer run may happen to be balanced part way.
  pub readonly extended_from: Finish? = none,

  // These are kept apart from the trials, so that nothing that's worked out from those can see
  // them.
  pub readonly wholes: WholeSigns = WholeSigns(),
}
  // Only one question waits at a time.
  claim @waiting is none or @wholes.waiting is none
  claim every delay in Delay.all {
    every row in Row.all { times_asked(@trials, @waiting, delay, row) <= @rounds }
  }
  claim if @extended_from is some(finish) { begins_balanced(@trials, finish.rounds) }
  // Only finishing the run again, or starting over, changes what it was when it was last finished.
  claim every method except [restart] { @is_complete() or @last_finished() == old @last_finished() }
  // Nothing but starting over forgets a whole sign.
  claim every method except [restart] { @wholes.trials.starts_with(old @wholes.trials) }

pub Run is Json

pub fn Run.new(rounds: Rounds) -> Run {
  claim result.rounds == rounds and not result.has_begun() and result.left_out == 0

  Run { rounds }
}

// How many more times this delay has to test this row.
pub fn Run.owed(self, delay: Delay, row: Row) -> Int {
  // This goes by past delays and rows alone, and not by any letter or answer.
  spec answered =
    @trials.count(trial => trial.question.glimpse.delay == delay and trial.question.row == row)
  spec is_waiting =
    @waiting is some(question) and question.glimpse.delay == delay and question.row == row
  claim result == @rounds - answered - (if is_waiting { 1 } else { 0 })

  @rounds - times_asked(@trials, @waiting, delay, row)
}

// A run ends at just the number of signs that the player was told.
pub fn Run.length(self) -> Int {
  claim @trials.size <= result and @is_complete() == (@trials.size == result)

  proof {
    delays_add_up(@trials)
    rows_add_up(@trials, :instant)
    rows_add_up(@trials, :short)
    rows_add_up(@trials, :medium)
    rows_add_up(@trials, :long)
  }

  @rounds * round_size
}

pub fn Run.is_complete(self) -> Bool {
  claim result == every delay: Delay {
    every row: Row {
      @trials.count(trial => trial.question.glimpse.delay == delay and trial.question.row == row)
        == @rounds
    }
  }

  @waiting is none and Delay.all.all(delay => Row.all.all(row => @owed(delay, row) == 0))
}

// A run of trials, in which each delay tests every row equally often.
//
// There's no list of trials to come. What's left is worked out from what's been asked, so a showing
// that's left out uses nothing up, and a row needn't be chosen until its arrow is due.
import json { Json }
import ./balance {
  Rounds, begins_balanced, delays_add_up, max_rounds, round_size, rows_add_up, times_asked,
}
import ./sign { Row }
import ./timing { Delay, Glimpse }
import ./trial { Question, Trial, WholeTrial }
import ./whole { WholeSigns }

// Where a run stood when it was finished.
pub data Finish is Json { rounds: Rounds, left_out: Size }

pub type Run {
  pub readonly rounds: Rounds,
  pub readonly trials: List<Trial> = [],

  // This is saved so that, if the page that flashed it doesn't answer, another can leave it out.
  pub readonly waiting: Question? = none,
  pub readonly left_out: Size = 0,

  // A run has still begun if the only question that it's asked was left out.
  pub readonly was_interrupted: Bool = false,

  // The trials alone can't tell this, since a longer run may happen to be balanced part way.
  pub readonly extended_from: Finish? = none,

  // These are kept apart from the trials, so that nothing that's worked out from those can see
  // them.
  pub readonly wholes: WholeSigns = WholeSigns(),
}
  // Only one question waits at a time.
  claim @waiting is none or @wholes.waiting is none
  claim every delay in Delay.all {
    every row in Row.all { times_asked(@trials, @waiting, delay, row) <= @rounds }
  }
  claim if @extended_from is some(finish) { begins_balanced(@trials, finish.rounds) }
  // Only finishing the run again, or starting over, changes what it was when it was last finished.
  claim every method except [restart] { @is_complete() or @last_finished() == old @last_finished() }
  // Nothing but starting over forgets a whole sign.
  claim every method except [restart] { @wholes.trials.starts_with(old @wholes.trials) }

pub Run is Json

pub fn Run.new(rounds: Rounds) -> Run {
  claim result.rounds == rounds and not result.has_begun() and result.left_out == 0

  Run { rounds }
}

// How many more times this delay has to test this row.
pub fn Run.owed(self, delay: Delay, row: Row) -> Int {
  // This goes by past delays and rows alone, and not by any letter or answer.
  spec answered =
    @trials.count(trial => trial.question.glimpse.delay == delay and trial.question.row == row)
  spec is_waiting =
    @waiting is some(question) and question.glimpse.delay == delay and question.row == row
  claim result == @rounds - answered - (if is_waiting { 1 } else { 0 })

  @rounds - times_asked(@trials, @waiting, delay, row)
}

// A run ends at just the number of signs that the player was told.
pub fn Run.length(self) -> Int {
  claim @trials.size <= result and @is_complete() == (@trials.size == result)

  proof {
    delays_add_up(@trials)
    rows_add_up(@trials, :instant)
    rows_add_up(@trials, :short)
    rows_add_up(@trials, :medium)
    rows_add_up(@trials, :long)
  }

  @rounds * round_size
}

pub fn Run.has_begun(self) -> Bool {
  claim result
    == (@trials.size > 0 or @waiting is not none or @was_interrupted or @wholes.has_begun())

  not @trials.is_empty() or @waiting is not none or @was_interrupted or @wholes.has_begun()
}

// Forgets the run and begins another. `known` is the run as the player saw it when they chose to.
// Returns false if it has since gained signs that they weren't told of, as from another tab.
pub fn Run.restart(edit self, rounds: Rounds, known: Run) -> Bool {
  spec is_known = (old @trials, old @waiting) == (known.trials, known.waiting)
    and (old @wholes.trials, old @wholes.waiting) == (known.wholes.trials, known.wholes.waiting)
  claim result == (not old @has_begun() or is_known)
  claim identical(self, if result { Run { rounds } } else { old self })

  // No answer is forgotten unless the player knew of it.
  claim every trial in old @trials { @trials.has(trial) or known.trials.has(trial) }
  claim every trial in old @wholes.trials {
    @wholes.trials.has(trial) or known.wholes.trials.has(trial)
  }

  has_changed = @trials != known.trials
    or @waiting != known.waiting
    or @wholes.trials != known.wholes.trials
    or @wholes.waiting != known.wholes.waiting
  if @has_begun() and has_changed { return false }
  self = Run(rounds)
  true
}

pub fn Run.is_complete(self) -> Bool {
  claim result == every delay: Delay {
    every row: Row {
      @trials.count(trial => trial.question.glimpse.delay == delay and trial.question.row == row)
        == @rounds
    }
  }

  @waiting is none and Delay.all.all(delay => Row.all.all(row => @owed(delay, row) == 0))
}

fn Run.is_waiting(self) -> Bool { @waiting is not none or @wholes.waiting is not none }

// Returns false if the run has no room for the question, as when another tab got there first.
pub fn Run.ask(edit self, question: Question) -> Bool {
  spec is_free = old @waiting is none and old @wholes.waiting is none
  claim result == (is_free and old @owed(question.glimpse.delay, question.row) > 0)
  claim if result { identical(self, Run { ..old self, waiting: question }) }
  claim if not result { identical(self, old self) }

  if @is_waiting() or @owed(question.glimpse.delay, question.row) == 0 { return false }
  @waiting = question
  true
}

// Returns false unless this is the question that's waiting, so none is answered twice.
pub fn Run.record(edit self, trial: Trial) -> Bool {
  claim result == (old @waiting == trial.question)
  claim if result {
    @trials == old @trials + [trial]
      and @waiting is none
      and @rounds == old @rounds
      and @left_out == old @left_out
      and @wholes == old @wholes
  } else {
    identical(self, old self)
  }

  if @waiting != trial.question { return false }
  @trials.push(trial)
  @waiting = none
  true
}

// Counts a showing that went wrong. Its trial is still owed, which is how it gets replaced.
pub fn Run.leave_out(edit self) {
  claim identical(self, Run { ..old self, left_out: old @left_out + 1 })

  @left_out += 1
}

// Whole signs are offered with the results, until all six have been read.
pub fn Run.owes_whole_sign(self) -> Bool {
  claim result == (@last_finished() is not none and @wholes.trials.size < 6)

  (@is_complete() or @extended_from is not none) and not @wholes.is_complete()
}

// Returns false if the run has no room for the question.
pub fn Run.ask_whole(edit self, glimpse: Glimpse) -> Bool {
  spec is_free = old @waiting is none and old @wholes.waiting is none
  claim result == (is_free and old @owes_whole_sign() and glimpse.delay.ms == 50)
  claim identical(self, Run { ..old self, wholes: @wholes })
  claim @wholes.waiting == (if result { some(glimpse) } else { old @wholes.waiting })
  claim @wholes.trials == old @wholes.trials and @wholes.left_out == old @wholes.left_out

  not @is_waiting() and @owes_whole_sign() and @wholes.ask(glimpse)
}

pub fn Run.record_whole(edit self, trial: WholeTrial) -> Bool {
  claim result == (old @wholes.waiting == trial.glimpse)
  claim identical(self, Run { ..old self, wholes: @wholes })
  claim if result {
    @wholes.trials == old @wholes.trials + [trial]
      and @wholes.waiting is none
      and @wholes.left_out == old @wholes.left_out
  } else {
    identical(self, old self)
  }

  @wholes.record(trial)
}

// A tab that's fallen behind may spoil a whole sign when none is owed, and nothing replaces that.
pub fn Run.leave_out_whole(edit self) {
  claim identical(self, Run { ..old self, wholes: @wholes })
  claim @wholes.left_out == old @wholes.left_out + (if old @owes_whole_sign() { 1 } else { 0 })
  claim @wholes.trials == old @wholes.trials and @wholes.waiting == old @wholes.waiting

  if @owes_whole_sign() { @wholes.leave_out() }
}

// Leaves out the question that's waiting, and counts it with its own kind. Returns false if there's
// none, so none is left out twice.
pub fn Run.interrupt(edit self) -> Bool {
  claim result == (old @waiting is not none or old @wholes.waiting is not none)
  claim @waiting is none and @wholes.waiting is none
  claim @wholes.trials == old @wholes.trials
  claim @wholes.left_out == old @wholes.left_out + (if old @wholes.waiting is none { 0 } else { 1 })
  claim if old @waiting is not none {
    identical(self, Run {
      ..old self,
      waiting: none,
      left_out: old @left_out + 1,
      was_interrupted: true,
    })
  } else {
    identical(self, Run { ..old self, wholes: @wholes })
  }

  // Its delay and row are owed again.
  claim if old @waiting is some(question) {
    @owed(question.glimpse.delay, question.row)
      == old @owed(question.glimpse.delay, question.row) + 1
  }

  if @waiting is none { return @wholes.interrupt() }
  @waiting = none
  @was_interrupted = true
  @leave_out()
  true
}

pub fn Run.can_extend(self) -> Bool { @is_complete() and @rounds < max_rounds }

// Adds a round to a finished run, and keeps its trials.
pub fn Run.extend(edit self) {
  claim @trials == old @trials and @waiting == old @waiting and @left_out == old @left_out
  claim @wholes == old @wholes
  claim @rounds == old @rounds + (if old @is_complete() and old @rounds < 20 { 1 } else { 0 })

  if not @can_extend() { return }
  prove @trials.size == @length()
  @extended_from = @finish()
  @rounds += 1
}

fn Run.finish(self) -> Finish { Finish { rounds: @rounds, left_out: @left_out } }

// Returns the run as it stood when it was last finished, without its whole signs, or none if it
// never has been.
pub fn Run.last_finished(self) -> Run? {
  claim (result is none) == (not @is_complete() and @extended_from is none)
  claim if result is some(finished) {
    finished.is_complete() and @trials.starts_with(finished.trials)
  }

  claim if @is_complete() {
    result == Run {
      rounds: @rounds,
      trials: @trials,
      left_out: @left_out,
      extended_from: none,
      wholes: WholeSigns(),
    }
  }

  prove @is_complete() == (@trials.size == @length())
  Finish { rounds, left_out } = if @is_complete() { @finish() } else { try @extended_from }
  Run {
    rounds,
    trials: @trials[..rounds * round_size],
    left_out,
    extended_from: none,
    wholes: WholeSigns(),
  }
}

// Adding a round to a finished run, and looking back at the run as it was last finished.
part of run

// Where a run stood when it was finished.
pub data Finish is Json { rounds: Rounds, left_out: Size }

pub fn Run.can_extend(self) -> Bool { @is_complete() and @rounds < max_rounds }

// Adds a round to a finished run, and keeps its trials.
pub fn Run.extend(edit self) {
  claim @trials == old @trials and @waiting == old @waiting and @left_out == old @left_out
  claim @wholes == old @wholes
  claim @rounds == old @rounds + (if old @is_complete() and old @rounds < 20 { 1 } else { 0 })

  if not @can_extend() { return }
  prove @trials.size == @length()
  @extended_from = @finish()
  @rounds += 1
}

fn Run.finish(self) -> Finish { Finish { rounds: @rounds, left_out: @left_out } }

// Returns the run as it stood when it was last finished, without its whole signs, or none if it
// never has been.
pub fn Run.last_finished(self) -> Run? {
  claim (result is none) == (not @is_complete() and @extended_from is none)
  claim if result is some(finished) {
    finished.is_complete() and @trials.starts_with(finished.trials)
  }

  claim if @is_complete() {
    result == Run {
      rounds: @rounds,
      trials: @trials,
      left_out: @left_out,
      extended_from: none,
      wholes: WholeSigns(),
    }
  }

  prove @is_complete() == (@trials.size == @length())
  Finish { rounds, left_out } = if @is_complete() { @finish() } else { try @extended_from }
  Run {
    rounds,
    trials: @trials[..rounds * round_size],
    left_out,
    extended_from: none,
    wholes: WholeSigns(),
  }
}

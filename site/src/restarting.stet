// Starting over, which is the only way for a run to forget a sign.
part of run

// Forgets the run and begins another. `known` is the run as the player saw it when they chose to.
// Returns false if it has since gained signs that they weren't told of, as from another tab.
pub fn Run.restart(edit self, rounds: Rounds, known: Run) -> Bool {
  spec is_known = (old @trials, old @waiting) == (known.trials, known.waiting)
    and (old @wholes.trials, old @wholes.waiting) == (known.wholes.trials, known.wholes.waiting)
  claim result == (not old @has_begun() or is_known)
  claim identical(self, if result { Run { rounds } } else { old self })

  // No answer is forgotten unless the player knew of it.
  claim every trial in old @trials { @trials.has(trial) or known.trials.has(trial) }
  claim every trial in old @wholes.trials {
    @wholes.trials.has(trial) or known.wholes.trials.has(trial)
  }

  has_changed = @trials != known.trials
    or @waiting != known.waiting
    or @wholes.trials != known.wholes.trials
    or @wholes.waiting != known.wholes.waiting
  if @has_begun() and has_changed { return false }
  self = Run(rounds)
  true
}

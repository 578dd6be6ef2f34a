// Asking about a sign, recording its answer, leaving it out and interrupting it. Each is here for a
// one-row sign and then for a whole sign. Only one question waits at a time, of either kind.
part of run

fn Run.is_waiting(self) -> Bool { @waiting is not none or @wholes.waiting is not none }

// The sign whose question is waiting, if it has these arrows.
pub fn Run.waiting_for(self, cue: Cue) -> Glimpse? {
  :row(row) = cue else return @wholes.waiting
  question = try @waiting
  if question.row == row { question.glimpse } else { none }
}

// Returns false if the run has no room for the question, as when another tab got there first.
pub fn Run.ask(edit self, question: Question) -> Bool {
  spec is_free = old @waiting is none and old @wholes.waiting is none
  claim result == (is_free and old @owed(question.glimpse.delay, question.row) > 0)
  claim if result { identical(self, Run { ..old self, waiting: question }) }
  claim if not result { identical(self, old self) }

  if @is_waiting() or @owed(question.glimpse.delay, question.row) == 0 { return false }
  @waiting = question
  true
}

// A whole sign has no row or delay to use up, so there's room for one whenever one is owed.
pub fn Run.ask_whole(edit self, glimpse: Glimpse) -> Bool {
  spec is_free = old @waiting is none and old @wholes.waiting is none
  claim result == (is_free and old @owes_whole_sign() and glimpse.delay.ms == 50)
  claim identical(self, Run { ..old self, wholes: @wholes })
  claim @wholes.waiting == (if result { some(glimpse) } else { old @wholes.waiting })
  claim @wholes.trials == old @wholes.trials and @wholes.left_out == old @wholes.left_out

  if @is_waiting() or not @owes_whole_sign() or glimpse.delay != whole_delay { return false }
  @wholes.waiting = glimpse
  true
}

// Both return false unless this is the question that's waiting, so none is answered twice.
pub fn Run.record(edit self, trial: Trial) -> Bool {
  claim result == (old @waiting == trial.question)
  claim if result {
    @trials == old @trials + [trial]
      and @waiting is none
      and @rounds == old @rounds
      and @left_out == old @left_out
      and @wholes == old @wholes
  } else {
    identical(self, old self)
  }

  if @waiting != trial.question { return false }
  @trials.push(trial)
  @waiting = none
  true
}

pub fn Run.record_whole(edit self, trial: WholeTrial) -> Bool {
  claim result == (old @wholes.waiting == trial.glimpse)
  claim identical(self, Run { ..old self, wholes: @wholes })
  claim if result {
    @wholes.trials == old @wholes.trials + [trial]
      and @wholes.waiting is none
      and @wholes.left_out == old @wholes.left_out
  } else {
    identical(self, old self)
  }

  if @wholes.waiting != trial.glimpse { return false }
  @wholes.trials.push(trial)
  @wholes.waiting = none
  true
}

// Counts a showing that went wrong. Its trial is still owed, which is how it gets replaced.
pub fn Run.leave_out(edit self) {
  claim identical(self, Run { ..old self, left_out: old @left_out + 1 })

  @left_out += 1
}

// Unlike a one-row sign, a whole sign is counted only if one is owed. A tab that's fallen behind
// may spoil one when none is, and nothing replaces that.
pub fn Run.leave_out_whole(edit self) {
  claim identical(self, Run { ..old self, wholes: @wholes })
  claim @wholes.left_out == old @wholes.left_out + (if old @owes_whole_sign() { 1 } else { 0 })
  claim @wholes.trials == old @wholes.trials and @wholes.waiting == old @wholes.waiting

  if @owes_whole_sign() { @wholes.left_out += 1 }
}

// Leaves out the question that's waiting, and counts it with its own kind. Returns false if there's
// none, so none is left out twice.
pub fn Run.interrupt(edit self) -> Bool {
  claim result == (old @waiting is not none or old @wholes.waiting is not none)
  claim @waiting is none and @wholes.waiting is none
  claim @wholes.trials == old @wholes.trials
  claim @wholes.left_out == old @wholes.left_out + (if old @wholes.waiting is none { 0 } else { 1 })
  claim if old @waiting is not none {
    identical(self, Run {
      ..old self,
      waiting: none,
      left_out: old @left_out + 1,
      was_interrupted: true,
    })
  } else {
    identical(self, Run { ..old self, wholes: @wholes })
  }

  // Its delay and row are owed again.
  claim if old @waiting is some(question) {
    @owed(question.glimpse.delay, question.row)
      == old @owed(question.glimpse.delay, question.row) + 1
  }

  if @waiting is not none {
    @waiting = none
    @left_out += 1
    @was_interrupted = true
  } else if @wholes.waiting is not none {
    @wholes.waiting = none
    @wholes.left_out += 1
  } else {
    return false
  }

  true
}

// This decides between "Welcome back" and "Check in". A run has begun once it's asked a question.
// A sign that's spoiled before its question adds to `left_out` too, and begins nothing, so this
// goes by `was_interrupted`.
pub fn Run.has_begun(self) -> Bool {
  claim result
    == (@trials.size > 0 or @waiting is not none or @was_interrupted or @wholes.has_begun())

  not @trials.is_empty() or @waiting is not none or @was_interrupted or @wholes.has_begun()
}

// This decides between "Finish the whole signs" and "Try the whole sign". Here any sign that was
// left out counts, even before its question, so this goes by `left_out`, and needs no flag of its
// own.
pub fn WholeSigns.has_begun(self) -> Bool {
  claim result == (@trials.size > 0 or @waiting is not none or @left_out > 0)

  not @trials.is_empty() or @waiting is not none or @left_out > 0
}

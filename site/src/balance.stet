// Counting how often each delay has tested each row, and the proofs that those counts add up.
import ./sign { Row }
import ./timing { Delay }
import ./trial { Question, Trial }

// A round tests each of the three rows once at each of the four delays.
pub const round_size = 12
pub const max_rounds = 20
pub type Rounds = Int where 1 <= it <= max_rounds

pub fn times_asked(trials: [Trial], waiting: Question?, delay: Delay, row: Row) -> Int {
  answered = trials.count(trial => trial.question.is_for(delay, row))
  if waiting is some(question) and question.is_for(delay, row) { answered + 1 } else { answered }
}

pub fn begins_balanced(trials: [Trial], rounds: Rounds) -> Bool {
  size = rounds * round_size
  size <= trials.size
    and Delay.all.all(
      delay => Row.all.all(row => times_asked(trials[..size], none, delay, row) == rounds)
    )
}

spec fn count_at(trials: [Trial], delay: Delay) -> Int {
  trials.count(trial => trial.question.glimpse.delay == delay)
}

pub proof fn delays_add_up(trials: [Trial]) {
  claim trials.size
    == count_at(trials, :instant)
      + count_at(trials, :short)
      + count_at(trials, :medium)
      + count_at(trials, :long)

  if trials.size > 0 { delays_add_up(trials[1..]) }
}

pub proof fn rows_add_up(trials: [Trial], delay: Delay) {
  claim count_at(trials, delay)
    == times_asked(trials, none, delay, :top)
      + times_asked(trials, none, delay, :middle)
      + times_asked(trials, none, delay, :bottom)

  if trials.size > 0 { rows_add_up(trials[1..], delay) }
}

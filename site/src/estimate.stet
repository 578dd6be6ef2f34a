// Works out how many letters were available at a delay. The player couldn't know which row would be
// asked for, so the share that they got of that row is the share that they had of the whole sign.
import ./run { Trial }
import ./sign { column_count, place_count }
import ./timing { Delay }

// Amounts of letters are counted in hundredths.
pub const one_letter = 100
pub const whole_sign = place_count * one_letter
pub type Amount = Int where 0 <= it <= whole_sign

// The error is one standard error, in the same units.
pub data Estimate { delay: Delay, right: Int, asked: Int, available: Amount, error: F64 }

// Returns none if no trial had this delay.
pub fn estimate(trials: [Trial], delay: Delay) -> Estimate? {
  spec own = trials.filter(trial => trial.question.glimpse.delay == delay)
  claim (result is none) == own.is_empty()
  claim if result is some(found) {
    found.delay == delay
      and found.right == own.sum(trial => trial.points())
      and found.asked == 4 * own.size
      and found.available == 1200 * found.right / found.asked
  }

  scores = scores_at(trials, delay)
  if scores.is_empty() { return none }
  right = scores.sum()
  asked = scores.size * column_count
  error = standard_error(scores) * F64(whole_sign / column_count)
  Estimate { delay, right, asked, available: whole_sign * right / asked, error }
}

pub fn scores_at(trials: [Trial], delay: Delay) -> List<Int> {
  trials.filter(trial => trial.question.glimpse.delay == delay).map(trial => trial.points())
}

fn standard_error(scores: [Int]) -> F64 {
  if scores.size < 2 { return 0.0 }
  count = F64(scores.size)
  mean = F64(scores.sum()) / count
  squares = scores.sum(score => (F64(score) - mean) * (F64(score) - mean))
  (squares / (count - 1.0) / count).sqrt()
}

pub fn to_tenth(amount: Amount) -> Amount { (amount + 5) / 10 * 10 }

// Writes an amount as letters, to the nearest tenth.
pub fn in_letters(amount: Amount) -> Text {
  tenths = to_tenth(amount) / 10
  "{tenths / 10}.{tenths % 10}"
}

// What can fairly be said about the change from the shortest delay to the longest.
pub type Trend = nothing_read | no_fade | possible_fade | clear_fade

// Blind guessing gets 0.6 of a letter, so less than this at every delay shows nothing.
const least_reading = 150

pub fn trend(estimates: [Estimate]) -> Trend {
  require estimates.size > 0

  // Nobody is told of a fade unless they read something, and lost at least a letter.
  claim (result == :nothing_read) == estimates.all(found => found.available < 150)
  claim if result != :nothing_read {
    (result == :no_fade) == (estimates[0].available - estimates[estimates.size - 1].available < 100)
  }

  if estimates.all(found => found.available < least_reading) { return :nothing_read }
  (first, last) = (estimates[0], estimates[estimates.size - 1])
  drop = first.available - last.available
  if drop < one_letter { return :no_fade }
  luck = (first.error * first.error + last.error * last.error).sqrt()
  if F64(drop) > 2.0 * luck { :clear_fade } else { :possible_fade }
}

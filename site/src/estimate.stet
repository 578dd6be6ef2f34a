// Works out how many letters were available at a delay. The player couldn't know which row would be
// asked for, so the share that they got of that row is the share that they had of the whole sign.
import ./luck { Fraction, Sample, could_be_luck }
import ./sign { column_count, place_count, row_count }
import ./timing { Delay }
import ./trial { Trial }

// Amounts of letters are counted in hundredths.
pub const one_letter = 100
pub const all_letters = place_count * one_letter
pub type Amount = Int where 0 <= it <= all_letters

// `right` is the sum of the scores, and `squares` the sum of their squares. They're whole numbers,
// so they're the same in whatever order the signs were read.
pub data Estimate { delay: Delay, right: Int, squares: Int, asked: Int, available: Amount }
  where 0 <= right <= asked and 0 <= squares <= column_count * asked

// Returns none if no trial had this delay.
pub fn estimate(trials: [Trial], delay: Delay) -> Estimate? {
  spec own = trials.filter(trial => trial.question.glimpse.delay == delay)
  claim (result is none) == own.is_empty()
  claim if result is some(found) {
    found.delay == delay
      and found.right == own.sum(trial => trial.points())
      and found.squares == own.sum(trial => trial.points() * trial.points())
      and found.asked == 4 * own.size
      and found.available == 1200 * found.right / found.asked
  }

  scores = scores_at(trials, delay)
  if scores.is_empty() { return none }
  right = scores.sum()
  asked = scores.size * column_count
  squares = scores.sum(score => score * score)
  Estimate { delay, right, squares, asked, available: all_letters * right / asked }
}

fn scores_at(trials: [Trial], delay: Delay) -> List<Int> {
  claim every score in result { 0 <= score <= 4 and score * score <= 16 }

  trials.filter(trial => trial.question.glimpse.delay == delay).map(trial => trial.points())
}

// A letter of one row stands for a letter in each of the three.
pub fn Estimate.sample(self) -> Sample {
  Sample {
    signs: @asked / column_count,
    total: @right,
    squares: @squares,
    point: row_count * one_letter,
  }
}

pub fn to_tenth(amount: Amount) -> Amount { (amount + 5) / 10 * 10 }

// Writes an amount as letters, to the nearest tenth.
pub fn in_letters(amount: Amount) -> Text {
  tenths = to_tenth(amount) / 10
  "{tenths / 10}.{tenths % 10}"
}

// What can fairly be said about the change from the shortest delay to the longest.
pub type Verdict = nothing_read | no_fade | possible_fade | clear_fade

// Blind guessing gets 0.6 of a letter, so less than this at every delay shows nothing.
const least_reading = 150

pub fn verdict_of(estimates: [Estimate]) -> Verdict {
  require estimates.size > 0

  // Nobody is told of a fade unless they read something, and lost at least a letter.
  claim (result == :nothing_read) == estimates.all(found => found.available < 150)
  claim if result != :nothing_read {
    (result == :no_fade) == (estimates[0].available - estimates[estimates.size - 1].available < 100)
  }

  if estimates.all(found => found.available < least_reading) { return :nothing_read }
  (first, last) = (estimates[0], estimates[estimates.size - 1])
  if first.available - last.available < one_letter { return :no_fade }
  is_in_doubt = could_be_luck(exact_drop(first, last), first.sample(), last.sample())
  if is_in_doubt { :possible_fade } else { :clear_fade }
}

// Unlike the difference of the two amounts that were available, this isn't rounded at all.
fn exact_drop(first: Estimate, last: Estimate) -> Fraction {
  require first.asked == last.asked

  Fraction { over: all_letters * (first.right - last.right), under: first.asked }
}

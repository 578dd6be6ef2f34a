// How the player did on each row, at all four delays together.
import ./findings { findings_of }
import ./run { Run }
import ./sign { Row, column_count }
import ./timing { Delay }
import ./trial { Trial }
import ./tally { count_marks }

pub data RowScore { right: Int, asked: Int }

spec fn points_in(trials: [Trial], row: Row) -> Int {
  trials.sum(trial => if trial.question.row == row { trial.points() } else { 0 })
}

pub fn row_score(trials: [Trial], row: Row) -> RowScore {
  claim result.right == points_in(trials, row)
  claim result.asked == 4 * trials.count(trial => trial.question.row == row)

  own = trials.filter(trial => trial.question.row == row)
  RowScore { right: own.sum(trial => trial.points()), asked: own.size * column_count }
}

// The three rows' letters in place add up to the tally's.
pub proof fn rows_match_tally(trials: [Trial]) {
  claim row_score(trials, :top).right
      + row_score(trials, :middle).right
      + row_score(trials, :bottom).right
    == count_marks(trials, :right)

  rows_make_up_marks(trials)
}

proof fn rows_make_up_marks(trials: [Trial]) {
  claim points_in(trials, :top) + points_in(trials, :middle) + points_in(trials, :bottom)
    == trials.sum(trial => trial.marks().count(given => given == :right))

  if trials.size > 0 {
    prove trials[0].points() == trials[0].marks().count(given => given == :right)
    rows_make_up_marks(trials[1..])
  }
}

// The findings have the same number of letters asked in every row, whichever rows are still owed.
pub proof fn hints_at_no_row(run: Run, row: Row) {
  claim if findings_of(run) is some(found) {
    3 * row_score(found.trials, row).asked == 4 * found.trials.size
  }

  if findings_of(run) is some(found) { delays_make_up_row(found.trials, row) }
}

proof fn delays_make_up_row(trials: [Trial], row: Row) {
  claim trials.count(trial => trial.question.row == row)
    == Delay.all.sum(delay => trials.count(trial => trial.question.is_for(delay, row)))

  if trials.size > 0 { delays_make_up_row(trials[1..], row) }
}

const well_ahead_percent = 25

// The shares are compared as fractions, so that no rounding decides it. A row that was never asked
// for has no share.
fn RowScore.is_well_ahead_of(self, other: RowScore) -> Bool {
  claim if @asked == other.asked and @asked > 0 { result == (4 * (@right - other.right) >= @asked) }

  both = @asked * other.asked
  both > 0 and 100 * (@right * other.asked - other.right * @asked) >= well_ahead_percent * both
}

// Returns the row whose share of letters in place is well ahead of each of the others'.
pub fn row_well_ahead(trials: [Trial]) -> Row? {
  // All results have the rows asked equally, and 25 points are then a quarter of a row's letters.
  spec asked = row_score(trials, :top).asked
  claim if asked > 0 and every row: Row { row_score(trials, row).asked == asked } {
    every row: Row {
      (result == row) == every other: Row {
        other == row or 4 * (row_score(trials, row).right - row_score(trials, other).right) >= asked
      }
    }
  }

  Row.all.first_where(
    row => Row.all.all(
      other => other == row or row_score(trials, row).is_well_ahead_of(row_score(trials, other))
    )
  )
}

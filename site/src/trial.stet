// A sign that's been asked about and answered, and its score. It asked for one row, or for all
// three.
import json { Json }
import ./letters { Letter }
import ./scoring { Answer, Answers, Mark, mark, score }
import ./sign { Column, Row, column_count }
import ./timing { Delay, Glimpse }

// A question is a glimpse whose arrow has been shown.
pub data Question is Json { glimpse: Glimpse, row: Row }
pub data Trial is Json { question: Question, answer: Answer }

pub fn Question.is_for(self, delay: Delay, row: Row) -> Bool {
  @glimpse.delay == delay and @row == row
}

pub spec fn Trial.shown(self, column: Column) -> Letter {
  @question.glimpse.sign.letters[4 * Int(@question.row) + column]
}

// A trial is scored against its own sign, in the row that its arrow pointed to.
pub fn Trial.points(self) -> Int {
  claim result == range_list(0, 4).count(column => @answer.slots[column] == @shown(column))

  score(@question.glimpse.sign, @question.row, @answer)
}

pub fn Trial.marks(self) -> List<Mark> {
  claim result.size == 4
  claim every column in 0..4 {
    result[column] == mark(@question.glimpse.sign, @question.row, @answer, column)
  }

  List.filled_by(
    column_count,
    column => mark(@question.glimpse.sign, @question.row, @answer, column),
  )
}

pub data WholeTrial is Json { glimpse: Glimpse, answers: Answers }

spec fn WholeTrial.right_in(self, row: Int) -> Int {
  range_list(0, 4)
    .count(column => @answers[row].slots[column] == @glimpse.sign.letters[4 * row + column])
}

// A letter scores only in its own row and column.
pub fn WholeTrial.points(self) -> Int {
  claim 0 <= result <= 12
  claim result == @right_in(0) + @right_in(1) + @right_in(2)

  Row.all.sum(row => score(@glimpse.sign, row, @answers[Int(row)]))
}

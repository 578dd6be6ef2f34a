// Marks what the player typed against the row that the arrow pointed to.
import json { Json }
import ./letters { Letter }
import ./sign { Column, Row, Sign, column_count, row_count }

// A slot is none if the player left it blank.
pub data Answer is Json { slots: [Letter?; column_count] = [none; column_count] }

// An answer for each row, from the top.
pub type Answers = [Answer; row_count]

// A letter is misplaced if it belongs somewhere else in the same row, and from the wrong row if it
// belongs somewhere else in the same column.
pub type Mark = right | misplaced | wrong_row | wrong | blank

pub fn mark(sign: Sign, row: Row, answer: Answer, column: Column) -> Mark {
  claim (result == :right) == (answer.slots[column] == sign.at(row, column))
  claim (result == :blank) == (answer.slots[column] is none)
  spec is_in_column = any other: Row { answer.slots[column] == sign.at(other, column) }
  claim (result == :wrong_row) == (is_in_column and answer.slots[column] != sign.at(row, column))
  claim (result == :wrong)
    == (not is_in_column
      and answer.slots[column] is some(letter)
      and every at in 0..4 { sign.at(row, at) != letter })

  typed = answer.slots[column] else return :blank
  if typed == sign.at(row, column) { return :right }
  if Row.all.any(other => sign.at(other, column) == typed) { return :wrong_row }
  if sign.row(row).has(typed) { :misplaced } else { :wrong }
}

// A letter scores only in its own position.
pub fn score(sign: Sign, row: Row, answer: Answer) -> Int {
  claim 0 <= result <= column_count
  claim result == range_list(0, column_count).count(at => answer.slots[at] == sign.at(row, at))

  var points = 0
  for column in 0..column_count {
    if mark(sign, row, answer, column) == :right { points += 1 }
  }

  points
}

// Nobody gains by typing one letter over and over, in the hope that it's somewhere in the row.
pub proof fn repeating_scores_once(sign: Sign, row: Row, letter: Letter) {
  require every later in 0..column_count {
    every earlier in 0..later { sign.at(row, earlier) != sign.at(row, later) }
  }

  claim score(sign, row, Answer { slots: [some(letter); column_count] }) <= 1
}

// Which letters the replay keeps lit. The ones in the places that the player read best last
// longest.
import ./estimate { Amount, one_letter }
import ./sign { Column, Place, Row, column_count, place_count, place_of }
import ./trial { Trial }

spec fn is_hit(trial: Trial, row: Row, column: Column) -> Bool {
  trial.question.row == row and trial.answer.slots[column] == trial.shown(column)
}

// Returns how many letters the player got right in each place on the sign.
pub fn hits_by_place(trials: [Trial]) -> [Int; place_count] {
  claim every row: Row {
    every column: Column {
      result[4 * Int(row) + column] == trials.count(trial => is_hit(trial, row, column))
    }
  }

  var hits = [0; place_count]
  for trial in trials {
    for column, given in trial.marks() {
      if given == :right { hits[place_of(trial.question.row, column)] += 1 }
    }
  }

  hits
}

// Returns the places, best read first. Ties go to the one that's nearer the cross.
pub fn strongest_first(hits: [Int; place_count]) -> List<Place> {
  claim result.size == 12 and every place: Place { result.has(place) }
  claim every rank in 1..12 { hits[result[rank - 1]] >= hits[result[rank]] }

  var places: List<Place> = List.filled_by(place_count, place => place)
  places.sort_by(place => (-hits[place], distance_from_cross(place)))
  places
}

// In half letters, across and then up or down.
fn distance_from_cross(place: Place) -> Int {
  (2 * (place % column_count) - 3).abs() + 2 * (place / column_count - 1).abs()
}

// How bright a letter is, from 0 to 100, if `rank` letters outlast it.
pub fn brightness(rank: Place, available: Amount) -> Int {
  claim 0 <= result <= 100

  // Letters go out one at a time, and the last in rank goes first.
  claim if available >= 100 * (rank + 1) { result == 100 }
  claim if available <= 100 * rank { result == 0 }

  (available - rank * one_letter).clamp(0, one_letter)
}

// The light on the sign adds up to just the letters that were available.
pub proof fn light_adds_up(available: Amount) {
  claim range_list(0, place_count).sum(rank => brightness(rank, available)) == available
}

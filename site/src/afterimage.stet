// Which letters the replay keeps lit. The ones in the places that the player read best last
// longest.
import ./estimate { Amount, one_letter }
import ./run { Trial }
import ./sign { Place, column_count, place_count, place_of }

// Returns how many letters the player got right in each place on the sign.
pub fn hits_by_place(trials: [Trial]) -> [Int; place_count] {
  var hits = [0; place_count]
  for trial in trials {
    for column, given in trial.marks() {
      if given == :right { hits[place_of(trial.question.row, column)] += 1 }
    }
  }

  hits
}

// Returns the places, best read first. Ties go to the one that's nearer the cross.
pub fn strongest_first(hits: [Int; place_count]) -> List<Place> {
  var places: List<Place> = List.filled_by(place_count, place => place)
  places.sort_by(place => (-hits[place], distance_from_cross(place)))
  places
}

// In half letters, across and then up or down.
fn distance_from_cross(place: Place) -> Int {
  (2 * (place % column_count) - 3).abs() + 2 * (place / column_count - 1).abs()
}

// How bright a letter is, from 0 to 100, if `rank` letters outlast it.
pub fn brightness(rank: Place, available: Amount) -> Int {
  claim 0 <= result <= 100

  (available - rank * one_letter).clamp(0, one_letter)
}

// The light on the sign adds up to just the letters that were available.
pub proof fn light_adds_up(available: Amount) {
  claim range_list(0, place_count).sum(rank => brightness(rank, available)) == available
}

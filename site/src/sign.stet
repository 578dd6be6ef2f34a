// A sign is three rows of four letters.
import json { Json }
import random { Rng }
import ./letters { Letter, consonants }

pub const row_count = 3
pub const column_count = 4
pub const place_count = row_count * column_count

pub type Row is Json = top | middle | bottom
pub type Column = Int where 0 <= it < column_count

// Places are numbered in reading order.
pub type Place = Int where 0 <= it < place_count

pub data Sign is Json { letters: [Letter; place_count] }

pub fn place_of(row: Row, column: Column) -> Place { Int(row) * column_count + column }

// What the arrows ask for.
pub type Cue = row(Row) | whole

pub fn Cue.rows(self) -> List<Row> {
  if self is :row(row) { [row] } else { Row.all }
}

// The places that are asked for go from the start up to the end, which isn't one of them.
pub fn Cue.start(self) -> Place {
  if self is :row(row) { place_of(row, 0) } else { 0 }
}

pub fn Cue.end(self) -> Int {
  claim if self is :row(row) { @start() == 4 * Int(row) and result == 4 * Int(row) + 4 }
  claim if self == :whole { @start() == 0 and result == 12 }

  if self is :row(_) { @start() + column_count } else { place_count }
}

pub fn Sign.at(self, row: Row, column: Column) -> Letter {
  claim row != :top or result == @letters[column]
  claim row != :middle or result == @letters[4 + column]
  claim row != :bottom or result == @letters[8 + column]

  @letters[place_of(row, column)]
}

pub fn Sign.row(self, row: Row) -> List<Letter> {
  claim result == @letters[4 * Int(row)..4 * Int(row) + 4]

  List.filled_by(column_count, column => @at(row, column))
}

// Returns a sign of twelve different consonants. It's dealt with no knowledge of the row to come.
pub fn deal(edit rng: Rng) -> Sign {
  claim every letter in result.letters { consonants.has(letter) }
  claim every later in 0..12 {
    every earlier in 0..later { result.letters[earlier] != result.letters[later] }
  }

  var stock = copy consonants
  rng.shuffle(edit stock)
  sign_of(stock)
}

// Makes a sign from the first twelve letters.
pub fn sign_of(letters: [Letter]) -> Sign {
  require letters.size >= place_count
  claim result.letters == letters[..12]

  var sign = Sign { letters: [:x; place_count] }
  for place in 0..place_count { sign.letters[place] = letters[place] }
  sign
}

test "a sign has twelve different consonants" (seed: u32) {
  var rng = random.new(seed)
  sign = deal(edit rng)
  expect Set.of(sign.letters).size == 12
  expect sign.letters.all(letter => not "AEIOUY".contains(letter.capital()))
}

test "each consonant is as likely as another in every place" {
  var times_seen = Map<(Int, Letter), Int>(), rng = random.new(1)
  for _ in 0..4000 {
    for place, letter in deal(edit rng).letters {
      times_seen.get_or_insert((place, letter), 0) += 1
    }
  }

  // Each count should be near 200, with a standard deviation of 14.
  expect times_seen.size == 240
  expect times_seen.all((_, count) => 145 <= count <= 255)
}

// The alphabet, as a sign maker would bend it. Letters are put together from a small stock of glass
// tubes, so two letters that look alike can be compared tube by tube.
import json { Json }

// Each path is drawn in a box of this size.
pub const letter_width = 60
pub const letter_height = 90

pub table Tube | label: Str       | path: Str {
  left_post    | "left post"      | "M0 0V90"
  middle_post  | "middle post"    | "M30 0V90"
  right_post   | "right post"     | "M60 0V90"
  top_bar      | "top bar"        | "M0 0H60"
  crossbar     | "crossbar"       | "M0 46H60"
  short_bar    | "short bar"      | "M0 46H42"
  bottom_bar   | "bottom bar"     | "M0 90H60"
  upper_loop   | "upper loop"     | "M0 0H34a23 23 0 0 1 0 46H0"
  lower_loop   | "lower loop"     | "M0 46H38a22 22 0 0 1 0 44H0"
  bow          | "bow"            | "M0 0H22a38 38 0 0 1 38 38V52a38 38 0 0 1-38 38H0"
  open_curve   | "open curve"     | "M58 19A30 30 0 0 0 0 30V60A30 30 0 0 0 58 71"
  right_curve  | "right curve"    | "M58 19A30 30 0 0 1 60 30V60A30 30 0 0 1 58 71"
  spur         | "spur"           | "M32 48H60V60A30 30 0 0 1 58 71"
  tail         | "tail"           | "M34 62L62 92"
  arm          | "arm"            | "M0 46H28L58 0"
  leg          | "leg"            | "M28 46L60 90"
  falling      | "falling stroke" | "M0 0L60 90"
  rising       | "rising stroke"  | "M0 90L60 0"
  notch        | "notch"          | "M0 0L30 50L60 0"
  peak         | "peak"           | "M0 90L30 40L60 90"
  wedge        | "wedge"          | "M0 0L30 90L60 0"
  arch         | "arch"           | "M0 90V30a30 30 0 0 1 60 0V90"
  hook         | "hook"           | "M60 0V60a30 30 0 0 1-60 0"
  riser        | "riser"          | "M0 0V60"
  stalk        | "stalk"          | "M30 50V90"
  snake        | "snake"          | "M56 14C50 4 41 0 30 0C14 0 3 9 3 22C3 52 60 38 60 67C60 81 47 90 30 90C17 90 6 85 0 74"
}

pub table Letter | tubes: List<Tube> {
  a              | [:arch, :crossbar]
  b              | [:left_post, :upper_loop, :lower_loop]
  c              | [:open_curve]
  d              | [:left_post, :bow]
  e              | [:left_post, :top_bar, :short_bar, :bottom_bar]
  f              | [:left_post, :top_bar, :short_bar]
  g              | [:open_curve, :spur]
  h              | [:left_post, :right_post, :crossbar]
  i              | [:middle_post]
  j              | [:hook]
  k              | [:left_post, :arm, :leg]
  l              | [:left_post, :bottom_bar]
  m              | [:left_post, :right_post, :notch]
  n              | [:left_post, :right_post, :falling]
  o              | [:open_curve, :right_curve]
  p              | [:left_post, :upper_loop]
  q              | [:open_curve, :right_curve, :tail]
  r              | [:left_post, :upper_loop, :leg]
  s              | [:snake]
  t              | [:middle_post, :top_bar]
  u              | [:hook, :riser]
  v              | [:wedge]
  w              | [:left_post, :right_post, :peak]
  x              | [:falling, :rising]
  y              | [:notch, :stalk]
  z              | [:top_bar, :bottom_bar, :rising]
}

pub Letter is Json

// Signs use only these, because a row that spelled a word would be easier to hold on to.
pub const consonants: List<Letter> = spell("BCDFGHJKLMNPQRSTVWXZ")

pub fn Letter.capital(self) -> Text { @name.upper_ascii() }

// Returns the letter that a key stands for, in either case.
pub fn Letter.read(key: Str) -> Letter? { Letter.from_name(key.lower_ascii()) }

// Returns the letters of a word, without anything else that's in it.
pub fn spell(word: Str) -> List<Letter> {
  var letters = List<Letter>()
  for character in word.chars {
    if Letter.read("{character}") is some(letter) { letters.push(letter) }
  }

  letters
}

// Joins tubes into one SVG path.
pub fn outline(tubes: [Tube]) -> Text { tubes.map(tube => tube.path).join("") }

expect spell("No 1!") == [:n, :o]
expect Letter.read("Enter") is none
expect consonants.size == 20

test "no two letters are made of the same tubes" (one: Letter, other: Letter) {
  is_alike = Tube.all.all(tube => one.tubes.has(tube) == other.tubes.has(tube))
  expect is_alike == (one == other)
}

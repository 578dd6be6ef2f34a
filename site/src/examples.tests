// Short ways to write the values that tests need.
import ./letters { Letter, spell }
import ./scoring { Answer }
import ./sign { Sign, sign_of }

pub fn plain_sign() -> Sign { sign_of(spell("BCDF GHJK LMNP")) }

// Reads an answer such as "B-DF", in which a dash is a blank.
pub fn answer(text: Str) -> Answer {
  var typed = Answer {}
  for column in 0..text.size { typed.slots[column] = Letter.read(text[column..column + 1]) }
  typed
}

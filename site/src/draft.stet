// An answer that's being typed.
import ./letters { Letter }
import ./scoring { Answer }
import ./sign { column_count }

// The cursor is past the last slot once the row is full.
pub type Cursor = Int where 0 <= it <= column_count

pub type Key = letter(Letter) | gap | erase | left | right

pub data Draft { answer: Answer = Answer {}, cursor: Cursor = 0 }

// A vowel is accepted too, though no sign has one. If it were ignored, the letters after it would
// each land one place early and score nothing.
pub fn Key.read(name: Str) -> Key? {
  match name {
    " " | "-" | "?" => :gap
    "Backspace" => :erase
    "ArrowLeft" => :left
    "ArrowRight" => :right
    else => :letter(try Letter.read(name))
  }
}

pub fn Draft.is_untouched(self) -> Bool { self == Draft {} }

pub fn Draft.press(edit self, key: Key) {
  // No key moves a letter to another slot.
  claim every column in 0..column_count {
    column == old @cursor
      or @answer.slots[column] == old @answer.slots[column]
      or (key == :erase and @answer.slots[column] is none)
  }

  // A letter or a gap fills the slot under the cursor and moves on, unless the row is full.
  claim if key is :letter(_) | :gap {
    if old @cursor == 4 {
      identical(self, old self)
    } else {
      typed = if key is :letter(letter) { some(letter) } else { none }
      @answer.slots[old @cursor] == typed and @cursor == old @cursor + 1
    }
  }

  claim if key is :left | :right { @answer == old @answer }

  match key {
    :letter(letter) => @put(letter)
    :gap => @put(none)
    :erase => @erase()
    :left => @cursor = max(@cursor - 1, 0)
    :right => @cursor = min(@cursor + 1, column_count)
  }
}

fn Draft.put(edit self, letter: Letter?) {
  if @cursor == column_count { return }
  @answer.slots[@cursor] = letter
  @cursor += 1
}

// Clears the letter under the cursor, or if there's none, the one before it.
fn Draft.erase(edit self) {
  is_on_letter = @cursor < column_count and @answer.slots[@cursor] is not none
  if not is_on_letter { @cursor = max(@cursor - 1, 0) }
  @answer.slots[@cursor] = none
}

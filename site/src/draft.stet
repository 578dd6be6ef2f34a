// An answer that's being typed.
import ./letters { Letter }
import ./scoring { Answer, Answers }
import ./sign { Cue, Place, column_count, place_count, row_count }

// The cursor is past the last place that's asked for once that's been filled.
pub type Cursor = Int where 0 <= it <= place_count

pub type Key = letter(Letter) | gap | erase | left | right | up | down | place(Place)

pub type Draft {
  pub readonly cue: Cue,
  pub readonly cursor: Cursor,
  pub readonly answers: Answers = [Answer {}; row_count],

  // Whether typing is what last moved the cursor.
  has_just_typed: Bool = false,
}
  claim @cue.start() <= @cursor <= @cue.end()

pub fn Draft.new(cue: Cue) -> Draft { Draft { cue, cursor: cue.start() } }

// A vowel is accepted too, though no sign has one. If it were ignored, the letters after it would
// each land one place early and score nothing.
pub fn Key.read(name: Str) -> Key? {
  match name {
    " " | "-" | "?" => :gap
    "Backspace" => :erase
    "ArrowLeft" => :left
    "ArrowRight" => :right
    "ArrowUp" => :up
    "ArrowDown" => :down
    else => :letter(try Letter.read(name))
  }
}

pub fn Draft.is_untouched(self) -> Bool { self == Draft(@cue) }

pub fn Draft.at(self, place: Place) -> Letter? {
  claim result == @answers[place / 4].slots[place % 4]

  @answers[place / column_count].slots[place % column_count]
}

pub fn Draft.press(edit self, key: Key) {
  claim @cue == old @cue

  // No key moves a letter to another place.
  claim every place in 0..place_count {
    place == old @cursor or @at(place) == old @at(place) or (key == :erase and @at(place) is none)
  }

  // A letter or a gap fills the place under the cursor and moves on, unless it's past the last.
  claim if key is :letter(_) | :gap {
    if old @cursor == @cue.end() {
      identical(self, old self)
    } else {
      typed = if key is :letter(letter) { some(letter) } else { none }
      @at(old @cursor) == typed and @cursor == old @cursor + 1
    }
  }

  claim if key is :left | :right | :up | :down | :place(_) { @answers == old @answers }

  // Up and Down keep the column, and stop at the edges.
  spec was = old @cursor
  claim if @cue == :whole and was < 12 {
    (if key == :up {
      @cursor == (if was < 4 { was } else { was - 4 })
    })
      and (if key == :down {
        @cursor == (if was >= 8 { was } else { was + 4 })
      })
  }

  match key {
    :letter(letter) => @put(letter)
    :gap => @put(none)
    :erase => @erase()
    :left => @move_to(@cursor - 1)
    :right => (@cursor, @has_just_typed) = (min(@cursor + 1, @cue.end()), false)
    :up => @move_to(min(@cursor, @cue.end() - 1) - column_count)
    :down => @move_to(@cursor + column_count)
    :place(place) => @move_to(place)
  }
}

// The cursor stays where it is if the place isn't one that's asked for.
fn Draft.move_to(edit self, place: Int) {
  if @cue.start() <= place < @cue.end() { (@cursor, @has_just_typed) = (place, false) }
}

fn Draft.put(edit self, letter: Letter?) {
  if @cursor == @cue.end() { return }
  @write(letter)
  (@cursor, @has_just_typed) = (@cursor + 1, true)
}

// Clears the place that was just typed in. Otherwise it clears the letter under the cursor, or if
// there's none, the one before it.
fn Draft.erase(edit self) {
  is_on_letter = @cursor < @cue.end() and @at(@cursor) is not none
  if @has_just_typed or not is_on_letter { @move_to(@cursor - 1) }
  @write(none)
}

fn Draft.write(edit self, letter: Letter?) {
  @answers[@cursor / column_count].slots[@cursor % column_count] = letter
}

spec fn Draft.after(self, key: Key) -> Draft {
  var next = self
  next.press(key)
  next
}

// Straight after typing, erasing empties the place that was typed in and puts the cursor there. No
// other letter is lost.
pub proof fn erase_takes_back_typing(draft: Draft, key: Key) {
  require key is :letter(_) | :gap and draft.cursor < draft.cue.end()

  spec erased = draft.after(key).after(:erase)
  claim erased.cursor == draft.cursor
  claim every place in 0..place_count {
    erased.at(place) == (if place == draft.cursor { none } else { draft.at(place) })
  }
}

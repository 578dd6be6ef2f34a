import ./examples { answer, answers }

fn draft_after(cue: Cue, keys: [Str]) -> Draft {
  var draft = Draft(cue)
  for name in keys {
    if Key.read(name) is some(key) { draft.press(key) }
  }

  draft
}

fn typed(keys: [Str]) -> Answer { draft_after(:row(:middle), keys).answers[1] }

test "letters fill the row from the left, and a fifth is ignored" {
  expect typed(["b", "C", "Shift", "d", "7", "f", "g"]) == answer("BCDF")
}

test "a gap or a vowel takes up its place" { expect typed([" ", "o", "?", "f"]) == answer("-O-F") }

test "Backspace takes back the last letter or gap" {
  expect typed(["Backspace", "b", "c", "Backspace", "d"]) == answer("BD--")
  expect typed(["b", " ", "Backspace", "c"]) == answer("BC--")
  expect typed(["b", "c", "d", "f", "Backspace"]) == answer("BCD-")
}

test "the arrow keys go back to mend one letter" {
  expect typed(["b", "x", "d", "ArrowLeft", "ArrowLeft", "c", "ArrowRight", "f"]) == answer("BCDF")
  expect typed(["b", "x", "d", "ArrowLeft", "ArrowLeft", "Backspace"]) == answer("B-D-")
}

test "Backspace straight after a correction empties the place that was just typed in" {
  back_at_c = ["b", "c", "d", "f", "ArrowLeft", "ArrowLeft", "ArrowLeft"]
  correction = each("x", " ")
  expect typed(back_at_c + [correction, "Backspace"]) == answer("B-DF")
  expect typed(back_at_c + [correction, "Backspace", "c"]) == answer("BCDF")
  expect typed(back_at_c + [correction, "z", "Backspace", "Backspace"]) == answer("B--F")
}

test "once the cursor has been moved, Backspace clears the letter that's under it" {
  keys = ["b", "c", "d", "f", "ArrowLeft", "ArrowLeft", "ArrowLeft", "x", "ArrowRight", "ArrowLeft"]
  expect typed(keys + ["Backspace"]) == answer("BX-F")
}

test "an arrow key that's stopped by the edge doesn't count as moving the cursor" {
  keys = ["b", "c", "d", "ArrowLeft", "ArrowLeft", "x", "ArrowUp", "Backspace"]
  expect draft_after(:whole, keys).answers == answers("B-D- ---- ----")
}

test "a draft is untouched again once its only gap is erased or stepped back over" {
  expect draft_after(:whole, [" ", each("Backspace", "ArrowLeft")]).is_untouched()
}

test "when one row is asked for, no key leaves it" (keys: List<Key>) {
  var draft = Draft(:row(:middle))
  for key in keys {
    before = draft.cursor
    draft.press(key)
    expect draft.answers[0] == Answer {} and draft.answers[2] == Answer {}
    if key is :up | :down { expect draft.cursor == before }
  }
}

test "a whole sign's letters run on from row to row, and a thirteenth is ignored" {
  keys = ["b", "c", " ", "f", "l", "j", "ArrowDown", "n", "z", "x"]
  expect draft_after(:whole, keys).answers == answers("BC-F LJ-- --NZ")
  expect draft_after(:whole, ["b", "c", "d", "f", "Backspace"]).answers == answers("BCD- ---- ----")
}

fn cursor_after(from: Place, keys: [Key]) -> Int {
  var draft = Draft(:whole)
  draft.press(:place(from))
  for key in keys { draft.press(key) }
  draft.cursor
}

test "Left and Right cross the ends of rows" {
  expect cursor_after(3, [:right]) == 4 and cursor_after(8, [:left]) == 7
  expect cursor_after(0, [:left]) == 0 and cursor_after(11, [:right, :right, :left]) == 11
}

test "Up and Down keep the column, and stop at the edges" {
  expect cursor_after(6, [:up]) == 2 and cursor_after(6, [:up, :up]) == 2
  expect cursor_after(4, [:down]) == 8 and cursor_after(4, [:down, :down]) == 8
}

test "once the last place is filled, Up counts from there and Down does nothing" {
  expect cursor_after(11, [:gap, :up]) == 7 and cursor_after(11, [:gap, :down]) == 12
}

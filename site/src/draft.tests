import ./examples { answer }

fn typed(keys: [Str]) -> Answer {
  var draft = Draft {}
  for name in keys {
    if Key.read(name) is some(key) { draft.press(key) }
  }

  draft.answer
}

test "letters fill the row from the left, and a fifth is ignored" {
  expect typed(["b", "C", "Shift", "d", "7", "f", "g"]) == answer("BCDF")
}

test "a gap or a vowel takes up its place" { expect typed([" ", "o", "?", "f"]) == answer("-O-F") }

test "Backspace takes back the last letter or gap" {
  expect typed(["Backspace", "b", "c", "Backspace", "d"]) == answer("BD--")
  expect typed(["b", " ", "Backspace", "c"]) == answer("BC--")
  expect typed(["b", "c", "d", "f", "Backspace"]) == answer("BCD-")
}

test "the arrow keys go back to mend one letter" {
  expect typed(["b", "x", "d", "ArrowLeft", "ArrowLeft", "c", "ArrowRight", "f"]) == answer("BCDF")
  expect typed(["b", "x", "d", "ArrowLeft", "ArrowLeft", "Backspace"]) == answer("B-D-")
}

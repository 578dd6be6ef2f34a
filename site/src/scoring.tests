import ./examples { answer, plain_sign }

fn marks(row: Row, typed: Str) -> List<Mark> {
  List.filled_by(4, column => mark(plain_sign(), row, answer(typed), column))
}

test "each row is scored against its own letters" {
  expect score(plain_sign(), :top, answer("BCDF")) == 4
  expect score(plain_sign(), :middle, answer("GHJK")) == 4
  expect score(plain_sign(), :bottom, answer("LMNP")) == 4
  expect score(plain_sign(), :middle, answer("BCDF")) == 0
}

test "the right letters in the wrong places score nothing" {
  expect score(plain_sign(), :top, answer("CDFB")) == 0
  expect marks(:top, "CDFB") == [:misplaced, :misplaced, :misplaced, :misplaced]
}

test "a blank keeps the later letters in their places" {
  expect score(plain_sign(), :top, answer("--DF")) == 2
  expect score(plain_sign(), :top, answer("DF--")) == 0
}

test "a letter from the same column of another row is from the wrong row" {
  expect marks(:top, "GHJK") == [:wrong_row, :wrong_row, :wrong_row, :wrong_row]
  expect marks(:top, "BMCG") == [:right, :wrong_row, :misplaced, :wrong]
}

test "a letter from another row and column is wrong, and not just misplaced" {
  expect marks(:top, "BG-D") == [:right, :wrong, :blank, :misplaced]
}

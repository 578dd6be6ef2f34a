import ./examples { answers, glimpse }

fn points(typed: Str) -> Int {
  WholeTrial { glimpse: glimpse(:instant), answers: answers(typed) }.points()
}

test "a letter of a whole sign scores only in its own row and column" {
  expect points("BCDF GHJK LMNP") == 12
  expect points("BC-F LJ-- --NZ") == 4
  expect points("GHJK LMNP BCDF") == 0
  expect points("CDFB HJKG MNPL") == 0
}

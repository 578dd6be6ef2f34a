import ./examples { plain_sign }

const steady = Frames {
  usual_length: 17,
  lit: 1000,
  after_lit: 1017,
  dark: 1100,
  after_dark: 1117,
  arrow: 1300,
}

fn fault_in(frames: Frames) -> Fault? {
  match judge(plain_sign(), :short, measure(frames)) {
    :clean(_) => none
    :spoiled(fault) => fault
  }
}

test "steady frames give the times that were asked for" {
  expect measure(steady) == Timing { least_flash_ms: 100, most_flash_ms: 100, gap_ms: 200 }
  expect fault_in(steady) is none
}

test "a flash may run to 125 ms, and no longer" {
  expect fault_in(Frames { ..steady, dark: 1125, after_dark: 1142, arrow: 1325 }) is none
  expect fault_in(Frames { ..steady, dark: 1126, after_dark: 1143, arrow: 1326 })
    == some(:flash_too_long(126))
}

test "a slow frame that puts the letters out may have left them on the screen" {
  expect fault_in(Frames { ..steady, after_dark: 1180 }) == some(:flash_too_long(163))
}

test "a slow frame that lights the letters may have cut the flash short" {
  expect fault_in(Frames { ..steady, after_lit: 1067 }) == some(:flash_too_short)
}

test "an arrow has to come near its delay" {
  expect fault_in(Frames { ..steady, arrow: 1325 }) is none
  expect fault_in(Frames { ..steady, arrow: 1326 }) == some(:arrow_mistimed)
  expect fault_in(Frames { ..steady, arrow: 1174 }) == some(:arrow_mistimed)
}

test "a wait ends on the frame that's nearest to its target" {
  expect not is_due(83, 100, 17)
  expect is_due(99, 100, 17)
}

expect usual_length([17, 250, 16, 17, 17]) == 17

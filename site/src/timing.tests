import ./examples { plain_sign }

fn prompt(ms: Int) -> Frame { Frame { began: ms, ran: ms } }

const steady = Frames {
  usual_length: 17,
  lit: prompt(1000),
  after_lit: prompt(1017),
  dark: prompt(1100),
  after_dark: prompt(1117),
  arrow: prompt(1300),
}

fn fault_in(frames: Frames) -> Fault? {
  match judge(plain_sign(), :short, measure(frames, :short)) {
    :clean(_) => none
    :spoiled(fault) => fault
  }
}

test "steady frames give the times that were asked for" {
  expect measure(steady, :short) == Timing { least_flash_ms: 100, most_flash_ms: 100, gap_ms: 200 }
  expect fault_in(steady) is none
}

test "a flash may run to 125 ms, and no longer" {
  expect fault_in(Frames {
    ..steady,
    dark: prompt(1125),
    after_dark: prompt(1142),
    arrow: prompt(1325),
  }) is none

  expect fault_in(Frames {
    ..steady,
    dark: prompt(1126),
    after_dark: prompt(1143),
    arrow: prompt(1326),
  }) == some(:flash_too_long(126))
}

test "a slow frame that puts the letters out may have left them on the screen" {
  expect fault_in(Frames { ..steady, after_dark: prompt(1180) }) == some(:flash_too_long(163))
}

test "a slow frame that lights the letters may have cut the flash short" {
  expect fault_in(Frames { ..steady, after_lit: prompt(1067) }) == some(:flash_too_short)
}

test "an arrow has to come near its delay" {
  expect fault_in(Frames { ..steady, arrow: prompt(1325) }) is none
  expect fault_in(Frames { ..steady, arrow: prompt(1326) }) == some(:arrow_mistimed)
  expect fault_in(Frames { ..steady, arrow: prompt(1174) }) == some(:arrow_mistimed)
}

// Chromium gives times like these when the page is held up 70 ms into a flash.
test "a frame that runs later than its own time says lengthens the flash" {
  dark = Frame { began: 1117, ran: 1128 }
  expect fault_in(Frames { ..steady, dark, after_dark: prompt(1133), arrow: prompt(1317) })
    == some(:flash_too_long(128))
}

test "any other frame that runs late counts against the sign too" {
  expect fault_in(Frames { ..steady, lit: Frame { began: 1000, ran: 1026 } })
    == some(:flash_too_short)
  expect fault_in(Frames { ..steady, after_lit: Frame { began: 1017, ran: 1043 } })
    == some(:flash_too_short)
  expect fault_in(Frames { ..steady, after_dark: Frame { began: 1117, ran: 1143 } })
    == some(:flash_too_long(126))
  expect fault_in(Frames { ..steady, arrow: Frame { began: 1300, ran: 1326 } })
    == some(:arrow_mistimed)
}

test "letters that may have gone out late leave less time before the arrow" {
  expect fault_in(Frames { ..steady, arrow: prompt(1283) }) is none
  expect fault_in(Frames { ..steady, after_dark: prompt(1133), arrow: prompt(1283) })
    == some(:arrow_mistimed)
}

test "a wait ends on the frame that's nearest to its target" {
  expect not is_due(83, 100, 17)
  expect is_due(99, 100, 17)
}

expect usual_length([17, 250, 16, 17, 17]) == 17

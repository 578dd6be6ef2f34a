import ./examples { plain_sign }

fn prompt(ms: Int) -> Frame { Frame { began: ms, ran: ms } }
fn quick(ms: Int) -> Change { Change { made: ms, drawn: ms } }

const steady = Frames {
  usual_frame_ms: 17,
  lit: quick(1000),
  after_lit: prompt(1017),
  dark: quick(1100),
  after_dark: prompt(1117),
  arrow: quick(1300),
  after_arrow: prompt(1317),
}

fn fault_in(frames: Frames) -> Fault? {
  match judge(plain_sign(), :short, measure(frames, :short)) {
    :clean(_) => none
    :spoiled(fault) => fault
  }
}

test "steady frames give the times that were asked for" {
  expect measure(steady, :short) == Timing { least_flash_ms: 100, most_flash_ms: 100, gap_ms: 200 }
  expect fault_in(steady) is none
}

test "a flash may run to 125 ms, and no longer" {
  expect fault_in(Frames {
    ..steady,
    dark: quick(1125),
    after_dark: prompt(1142),
    arrow: quick(1325),
  }) is none

  expect fault_in(Frames {
    ..steady,
    dark: quick(1126),
    after_dark: prompt(1143),
    arrow: quick(1326),
  }) == some(:flash_too_long(126))
}

test "a slow frame that puts the letters out may have left them on the screen" {
  expect fault_in(Frames { ..steady, after_dark: prompt(1180) }) == some(:flash_too_long(163))
}

test "a slow frame that lights the letters may have cut the flash short" {
  expect fault_in(Frames { ..steady, after_lit: prompt(1067) }) == some(:flash_too_short)
}

test "an arrow has to come near its delay" {
  expect fault_in(Frames { ..steady, arrow: quick(1325) }) is none
  expect fault_in(Frames { ..steady, arrow: quick(1326) }) == some(:arrow_mistimed)
  expect fault_in(Frames { ..steady, arrow: quick(1174) }) == some(:arrow_mistimed)
}

test "letters that are drawn out late lengthen the flash, though the next frame is on time" {
  dark = Change { made: 1117, drawn: 1128 }
  expect fault_in(Frames { ..steady, dark, after_dark: prompt(1133), arrow: quick(1317) })
    == some(:flash_too_long(128))
}

test "a late frame counts against the sign, at whichever change it comes" {
  expect fault_in(Frames { ..steady, lit: Change { made: 1000, drawn: 1026 } })
    == some(:flash_too_short)
  expect fault_in(Frames { ..steady, after_lit: Frame { began: 1017, ran: 1043 } })
    == some(:flash_too_short)
  expect fault_in(Frames { ..steady, after_dark: Frame { began: 1117, ran: 1143 } })
    == some(:flash_too_long(126))
  expect fault_in(Frames { ..steady, arrow: Change { made: 1300, drawn: 1326 } })
    == some(:arrow_mistimed)
  expect fault_in(Frames { ..steady, after_arrow: Frame { began: 1317, ran: 1343 } })
    == some(:arrow_mistimed)
}

test "a machine that's as slow over every change still keeps time" {
  frames = Frames {
    usual_frame_ms: 17,
    lit: Change { made: 1020, drawn: 1030 },
    after_lit: prompt(1033),
    dark: Change { made: 1120, drawn: 1130 },
    after_dark: prompt(1133),
    arrow: Change { made: 1320, drawn: 1330 },
    after_arrow: prompt(1333),
  }

  expect measure(frames, :short) == Timing { least_flash_ms: 90, most_flash_ms: 110, gap_ms: 210 }
}

test "letters that may have gone out late leave less time before the arrow" {
  expect fault_in(Frames { ..steady, arrow: quick(1283) }) is none
  expect fault_in(Frames { ..steady, after_dark: prompt(1133), arrow: quick(1283) })
    == some(:arrow_mistimed)
}

test "a wait ends on the frame that's nearest to its target" {
  expect not is_due(83, 100, 17)
  expect is_due(99, 100, 17)
}

expect median([17, 250, 16, 17, 17]) == 17

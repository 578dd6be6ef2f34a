// Short ways to write the values that tests need.
import ./letters { Letter, spell }
import ./run { Question, Run, Trial }
import ./scoring { Answer }
import ./sign { Row, Sign, sign_of }
import ./timing { Delay, Glimpse, Timing, judge }

pub fn plain_sign() -> Sign { sign_of(spell("BCDF GHJK LMNP")) }

// Reads an answer such as "B-DF", in which a dash is a blank.
pub fn answer(text: Str) -> Answer {
  var typed = Answer {}
  for column in 0..text.size { typed.slots[column] = Letter.read(text[column..column + 1]) }
  typed
}

// A showing of the plain sign on a screen that keeps perfect time.
pub fn glimpse(delay: Delay) -> Glimpse {
  timing = Timing { least_flash_ms: 100, most_flash_ms: 100, gap_ms: delay.ms }
  :clean(seen) = judge(plain_sign(), delay, timing) else panic("the timing is exact")
  seen
}

pub fn trial(delay: Delay, row: Row, typed: Str) -> Trial {
  Trial { question: Question { glimpse: glimpse(delay), row }, answer: answer(typed) }
}

// Answers to the plain sign's three rows, at each delay in turn.
pub const fading_answers: List<Text> = ["BCDF", "GHJX", "LMNR"]
  + ["RCD-", "GHJK", "LM-R"]
  + ["-GD-", "CHJ-", "LNM-"]
  + ["B---", "GHJ-", "L--R"]

// A run of one round, with its twelve answers in that order.
pub fn finished_run(answers: [Text]) -> Run {
  var run = Run(1)
  for index, typed in answers {
    played = trial(Delay.all[index / 3], Row.all[index % 3], typed)
    expect run.ask(played.question)
    run.record(played)
  }

  run
}

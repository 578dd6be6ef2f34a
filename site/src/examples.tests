// Short ways to write the values that tests need.
import ./letters { Letter, spell }
import ./run { Question, Run, Trial }
import ./scoring { Answer, Answers }
import ./sign { Row, Sign, sign_of }
import ./timing { Delay, Glimpse, Timing, judge }
import ./whole { WholeTrial }

pub fn plain_sign() -> Sign { sign_of(spell("BCDF GHJK LMNP")) }

// Reads an answer such as "B-DF", in which a dash is a blank.
pub fn answer(text: Str) -> Answer {
  var typed = Answer {}
  for column in 0..text.size { typed.slots[column] = Letter.read(text[column..column + 1]) }
  typed
}

// A showing of the plain sign on a screen that keeps good time.
pub fn glimpse(delay: Delay) -> Glimpse {
  timing = Timing { least_flash_ms: 90, most_flash_ms: 100, gap_ms: delay.ms }
  :clean(seen) = judge(plain_sign(), delay, timing) else panic("the timing is good")
  seen
}

pub fn trial(delay: Delay, row: Row, typed: Str) -> Trial {
  Trial { question: Question { glimpse: glimpse(delay), row }, answer: answer(typed) }
}

// Answers to the plain sign's three rows, at each delay in turn.
pub const fading_answers: List<Text> = ["BCDF", "GHJX", "LMNR"]
  + ["RCD-", "GHJK", "LM-R"]
  + ["-GD-", "CHJ-", "LNM-"]
  + ["B---", "GHJ-", "L--R"]

// A run with twelve answers for each of its rounds, in that order.
pub fn finished_run(answers: [Text]) -> Run {
  var run = Run(answers.size / 12)
  for index, typed in answers {
    played = trial(Delay.all[index / 3 % 4], Row.all[index % 3], typed)
    expect run.ask(played.question)
    expect run.record(played)
  }

  run
}

// The plain sign's rows, for a player who reads all twelve signs rightly.
pub const right_answers: List<Text> = List.filled_by(12, i => ["BCDF", "GHJK", "LMNP"][i % 3])

// A finished run with these scores at each delay, where the signs ask for the rows in turn from the
// top. The first list sets the run's length, and any that's too short is repeated.
pub fn run_scoring(
  instant: [Int],
  short: [Int] = [0],
  medium: [Int] = [0],
  long: [Int] = [0],
) -> Run {
  finished_run(List.filled_by(max(instant.size, 3) * 4, i => {
    scores = [instant, short, medium, long][i / 3 % 4]
    right_answers[i % 3].first_bytes(scores[(i / 12 * 3 + i % 3) % scores.size])
  }))
}

// Shares a total out among some signs, so 9 among four are scores of 3, 2, 2 and 2.
pub fn spread_evenly(total: Int, signs: Int) -> List<Int> {
  List.filled_by(signs, i => (total - i).ceil_div(signs))
}

// A finished run with these scores at 50 ms and at 1000 ms, and 2 on every sign in between.
pub fn run_fading(first: [Int], last: [Int]) -> Run {
  finished_run(List.filled_by(first.size * 4, i => {
    nth = i / 12 * 3 + i % 3
    right_answers[i % 3].first_bytes([first[nth], 2, 2, last[nth]][i / 3 % 4])
  }))
}

// A finished run with this many letters in place in each row, from the top. They're spread evenly
// over the row's signs, so 9 in one round are scores of 3, 2, 2 and 2.
pub fn run_with_rows(rounds: Int, in_place: [Int]) -> Run {
  signs_a_row = rounds * 4
  finished_run(List.filled_by(rounds * 12, i => {
    right_answers[i % 3].first_bytes((in_place[i % 3] - i / 3).ceil_div(signs_a_row))
  }))
}

// Reads three rows such as "BC-F LJ-- --NZ".
pub fn answers(text: Str) -> Answers {
  rows = text.split(' ').list()
  [answer(rows[0]), answer(rows[1]), answer(rows[2])]
}

// A whole sign in which just this many places are right, and the rest are blank.
pub fn whole_trial(score: Int) -> WholeTrial {
  typed = "BCDFGHJKLMNP".first_bytes(score).pad_end(12, fill: '-')
  WholeTrial {
    glimpse: glimpse(:instant),
    answers: answers("{typed[..4]} {typed[4..8]} {typed[8..]}"),
  }
}

pub fn with_wholes(take run: Run, scores: [Int]) -> Run {
  for score in scores {
    expect run.ask_whole(glimpse(:instant))
    expect run.record_whole(whole_trial(score))
  }

  run
}

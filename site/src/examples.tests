// Short ways to write the values that tests need.
import ./estimate { Estimate, estimate }
import ./letters { Letter, spell }
import ./run { Run }
import ./scoring { Answer, Answers }
import ./sign { Row, Sign, sign_of }
import ./timing { Delay, Glimpse, Timing, judge }
import ./trial { Question, Trial, WholeTrial }

pub fn plain_sign() -> Sign { sign_of(spell("BCDF GHJK LMNP")) }

// Reads an answer such as "B-DF", in which a dash is a blank.
pub fn answer(text: Str) -> Answer {
  var typed = Answer {}
  for column in 0..text.size { typed.slots[column] = Letter.read(text[column..column + 1]) }
  typed
}

// A showing of the plain sign on a screen that keeps good time.
pub fn glimpse(delay: Delay) -> Glimpse {
  timing = Timing { least_flash_ms: 90, most_flash_ms: 100, gap_ms: delay.ms }
  :clean(seen) = judge(plain_sign(), delay, timing) else panic("the timing is good")
  seen
}

pub fn trial(delay: Delay, row: Row, typed: Str) -> Trial {
  Trial { question: Question { glimpse: glimpse(delay), row }, answer: answer(typed) }
}

// Answers to the plain sign's three rows, at each delay in turn.
pub const fading_answers: List<Text> = ["BCDF", "GHJX", "LMNR"]
  + ["RCD-", "GHJK", "LM-R"]
  + ["-GD-", "CHJ-", "LNM-"]
  + ["B---", "GHJ-", "L--R"]

// Asks each trial's question in turn, and records its answer.
pub fn with_trials(take run: Run, trials: [Trial]) -> Run {
  for played in trials {
    expect run.ask(played.question)
    expect run.record(played)
  }

  run
}

// Trials with these answers. They ask for each row from the top, at each delay in turn.
pub fn trials_in_order(answers: [Text]) -> List<Trial> {
  List.filled_by(answers.size, i => trial(Delay.all[i / 3 % 4], Row.all[i % 3], answers[i]))
}

// A run with twelve answers for each of its rounds, in that order.
pub fn finished_run(answers: [Text]) -> Run {
  with_trials(Run(answers.size / 12), trials_in_order(answers))
}

// A run of twelve signs, of which this many have had their arrow, and this many their answer.
pub fn run_up_to(asked: Int, answered: Int) -> Run {
  trials = trials_in_order(List.filled(asked, ""))
  var run = with_trials(Run(1), trials[..answered])
  for unanswered in trials[answered..] { expect run.ask(unanswered.question) }
  run
}

// The plain sign's rows, for a player who reads all twelve signs rightly.
pub const right_answers: List<Text> = List.filled_by(12, i => ["BCDF", "GHJK", "LMNP"][i % 3])

// Reads a round rightly, apart from this row at this delay.
pub fn owing_only(take run: Run, delay: Delay, row: Row) -> Run {
  with_trials(run, trials_in_order(right_answers).filter(it => not it.question.is_for(delay, row)))
}

// A finished run with a list of scores for each delay in turn, whose signs ask for the rows from
// the top. The first list sets the run's length. A short one is repeated, and a missing one
// scores 0.
pub fn run_scoring(by_delay: [List<Int>]) -> Run {
  finished_run(List.filled_by(max(by_delay[0].size, 3) * 4, i => {
    scores = by_delay.get(i / 3 % 4) else return ""
    right_answers[i % 3].first_bytes(scores[(i / 12 * 3 + i % 3) % scores.size])
  }))
}

// Shares a total out among some signs, so 9 among four are scores of 3, 2, 2 and 2.
pub fn spread_evenly(total: Int, signs: Int) -> List<Int> {
  List.filled_by(signs, i => (total - i).ceil_div(signs))
}

// A finished run with this many letters in place in each row, from the top, spread evenly.
pub fn run_with_rows(rounds: Int, in_place: [Int]) -> Run {
  scores = in_place.map(total => spread_evenly(total, rounds * 4))
  finished_run(List.filled_by(rounds * 12, i => {
    right_answers[i % 3].first_bytes(scores[i % 3][i / 3])
  }))
}

// Reads three rows such as "BC-F LJ-- --NZ".
pub fn answers(text: Str) -> Answers {
  rows = text.split(' ').list()
  [answer(rows[0]), answer(rows[1]), answer(rows[2])]
}

// A whole sign in which just this many places are right, and the rest are blank.
pub fn whole_trial(score: Int) -> WholeTrial {
  typed = "BCDFGHJKLMNP".first_bytes(score).pad_end(12, fill: '-')
  WholeTrial {
    glimpse: glimpse(:instant),
    answers: answers("{typed[..4]} {typed[4..8]} {typed[8..]}"),
  }
}

pub fn with_wholes(take run: Run, scores: [Int]) -> Run {
  for score in scores {
    expect run.ask_whole(glimpse(:instant))
    expect run.record_whole(whole_trial(score))
  }

  run
}

pub fn two_wholes_read() -> Run { with_wholes(finished_run(right_answers), [4, 5]) }

pub fn estimate_from(scores: [Int]) -> Estimate {
  trials = scores.map(score => trial(:short, :top, "BCDF".first_bytes(score)))
  estimate(trials, :short) else panic("there are scores")
}

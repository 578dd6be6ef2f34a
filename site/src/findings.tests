import json
import random
import ./examples { answer, right_answers, trial }

type Step = read_one | finish | ask | interrupt | leave_out | extend | reload
type Steps = List<Step> where it.size <= 24

fn ask_next(edit run: Run, edit rng: random.Rng) {
  delay = run.pick_delay(edit rng) else return
  row = run.pick_row(delay, edit rng) else panic("no row is owed")
  _ = run.ask(trial(delay, row, "").question)
}

fn read_next(edit run: Run, edit rng: random.Rng) {
  ask_next(edit run, edit rng)
  question = copy run.waiting else return
  expect run.record(Trial { question, answer: answer(right_answers[rng.below(3)]) })
}

test "whatever is done to a run, its findings are those that it had when it was last finished" (
  steps: Steps,
  seed: u32,
) {
  var run = Run(each(1, 2)), rng = random.new(seed), expected: Findings? = none
  for step in steps {
    match step {
      :read_one => read_next(edit run, edit rng)
      :finish => while not run.is_complete() { read_next(edit run, edit rng) }
      :ask => ask_next(edit run, edit rng)
      :interrupt => _ = run.interrupt()
      :leave_out => run.leave_out()
      :extend => run.extend()
      :reload => run = json.try_decode<Run>(json.encode(run)) else panic("the run was refused")
    }

    if run.is_complete() { expected = findings_of(run) }
    expect findings_of(run) == expected
  }
}

import json
import random
import ./deck { pick_delay, pick_row }
import ./examples { answer, glimpse, right_answers, trial, whole_trial }

type Step = read_one | finish | ask | interrupt | leave_out | extend | reload
type Steps = List<Step> where it.size <= 24

fn ask_next(edit run: Run, edit rng: random.Rng) {
  delay = pick_delay(run, edit rng) else return
  row = pick_row(run, delay, edit rng) else panic("no row is owed")
  _ = run.ask(trial(delay, row, "").question)
}

fn read_next(edit run: Run, edit rng: random.Rng) {
  ask_next(edit run, edit rng)
  question = copy run.waiting else return
  expect run.record(Trial { question, answer: answer(right_answers[rng.below(3)]) })
}

test "whatever is done to a run, its findings are those that it had when it was last finished" (
  steps: Steps,
  seed: u32,
) {
  var run = Run(each(1, 2)), rng = random.new(seed), expected: Findings? = none
  for step in steps {
    match step {
      :read_one => read_next(edit run, edit rng)
      :finish => while not run.is_complete() { read_next(edit run, edit rng) }
      :ask => ask_next(edit run, edit rng)
      :interrupt => _ = run.interrupt()
      :leave_out => run.leave_out()
      :extend => run.extend()
      :reload => run = json.try_decode<Run>(json.encode(run)) else panic("the run was refused")
    }

    if run.is_complete() { expected = findings_of(run) }
    expect findings_of(run) == expected
  }
}

type WholeStep = ask | record(score: u8) | leave_out | interrupt | reload
type WholeSteps = List<WholeStep> where it.size <= 24

fn rows_owed(run: Run) -> List<Int> {
  Delay.all.flat_map(delay => Row.all.map(row => run.owed(delay, row)))
}

test "no whole sign changes the findings, or the rows and delays that are owed" (
  steps: WholeSteps,
  seed: u32,
) {
  var run = Run(1), rng = random.new(seed)
  while not run.is_complete() { read_next(edit run, edit rng) }
  if each(false, true) {
    run.extend()
    read_next(edit run, edit rng)
  }

  before = copy run
  for step in steps {
    match step {
      :ask => _ = run.ask_whole(glimpse(:instant))
      :record(score) => _ = run.record_whole(whole_trial(score % 13))
      :leave_out => run.leave_out_whole()
      :interrupt => _ = run.interrupt()
      :reload => run = json.try_decode<Run>(json.encode(run)) else panic("the run was refused")
    }

    expect findings_of(run) == findings_of(before) and rows_owed(run) == rows_owed(before)
  }
}

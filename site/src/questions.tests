import ./examples { finished_run, glimpse, right_answers, trial, whole_trial, with_wholes }

test "a row that's had its turn at a delay isn't asked again, and no answer counts twice" {
  var run = Run(1)
  first = trial(:short, :top, "BCDF")
  expect run.ask(first.question)
  expect not run.ask(trial(:long, :top, "").question)
  expect run.record(first)
  expect not run.record(first)
  expect run.trials == [first]
  expect not run.ask(first.question)
}

test "a run takes six whole signs once it's been finished, and each is answered once" {
  var unfinished = Run(1)
  expect not unfinished.ask_whole(glimpse(:instant))
  unfinished.leave_out_whole()
  expect unfinished == Run(1)

  var run = with_wholes(finished_run(right_answers), [1, 2, 3, 4, 5])
  expect not run.record_whole(whole_trial(6)) and not run.ask_whole(glimpse(:short))
  run = with_wholes(run, [6])
  expect not run.record_whole(whole_trial(6)) and not run.ask_whole(glimpse(:instant))
  run.leave_out_whole()
  expect run.wholes.trials.map(read => read.points()) == [1, 2, 3, 4, 5, 6]
  expect run.wholes.left_out == 0
}

test "only one question waits at a time, and it's left out with its own kind" {
  var run = finished_run(right_answers)
  run.extend()
  question = trial(:long, :top, "").question
  expect run.ask_whole(glimpse(:instant)) and not run.ask(question)
  expect run.interrupt() and not run.interrupt()
  expect (run.left_out, run.wholes.left_out) == (0, 1)
  expect run.ask(question) and not run.ask_whole(glimpse(:instant))
  expect run.interrupt() and not run.interrupt()
  expect (run.left_out, run.wholes.left_out) == (1, 1)
}

test "a sign that's spoiled before its question begins the whole signs, but doesn't begin a run" {
  var fresh = Run(1), finished = finished_run(right_answers)
  fresh.leave_out()
  expect not fresh.has_begun()
  expect fresh.ask(trial(:short, :top, "").question) and fresh.interrupt() and fresh.has_begun()

  expect not finished.wholes.has_begun()
  finished.leave_out_whole()
  expect finished.wholes.has_begun()
}

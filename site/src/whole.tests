import ./examples { answers, finished_run, glimpse, right_answers, trial, whole_trial, with_wholes }
import ./run { Run }

fn points(typed: Str) -> Int {
  WholeTrial { glimpse: glimpse(:instant), answers: answers(typed) }.points()
}

test "a letter of a whole sign scores only in its own row and column" {
  expect points("BCDF GHJK LMNP") == 12
  expect points("BC-F LJ-- --NZ") == 4
  expect points("GHJK LMNP BCDF") == 0
  expect points("CDFB HJKG MNPL") == 0
}

test "a run takes six whole signs once it's been finished, and each is answered once" {
  var unfinished = Run(1)
  expect not unfinished.ask_whole(glimpse(:instant))
  unfinished.leave_out_whole()
  expect unfinished == Run(1)

  var run = with_wholes(finished_run(right_answers), [1, 2, 3, 4, 5])
  expect not run.record_whole(whole_trial(6)) and not run.ask_whole(glimpse(:short))
  run = with_wholes(run, [6])
  expect not run.record_whole(whole_trial(6)) and not run.ask_whole(glimpse(:instant))
  run.leave_out_whole()
  expect run.wholes.trials.map(read => read.points()) == [1, 2, 3, 4, 5, 6]
  expect run.wholes.left_out == 0
}

test "only one question waits at a time, and it's left out with its own kind" {
  var run = finished_run(right_answers)
  run.extend()
  question = trial(:long, :top, "").question
  expect run.ask_whole(glimpse(:instant)) and not run.ask(question)
  expect run.interrupt() and not run.interrupt()
  expect (run.left_out, run.wholes.left_out) == (0, 1)
  expect run.ask(question) and not run.ask_whole(glimpse(:instant))
  expect run.interrupt() and not run.interrupt()
  expect (run.left_out, run.wholes.left_out) == (1, 1)
}

test "starting over is refused if a whole sign has been asked about or read meanwhile" {
  known = with_wholes(finished_run(right_answers), [4, 5])
  var run = copy known
  expect run.ask_whole(glimpse(:instant)) and not run.restart(1, known)
  expect run.record_whole(whole_trial(4)) and not run.restart(1, known)
  expect run.restart(1, copy run) and run == Run(1)
}

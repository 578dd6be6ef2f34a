import ./examples { finished_run, glimpse, right_answers, whole_trial, with_wholes }

test "starting over is refused if a whole sign has been asked about or read meanwhile" {
  known = with_wholes(finished_run(right_answers), [4, 5])
  var run = copy known
  expect run.ask_whole(glimpse(:instant)) and not run.restart(1, known)
  expect run.record_whole(whole_trial(4)) and not run.restart(1, known)
  expect run.restart(1, copy run) and run == Run(1)
}

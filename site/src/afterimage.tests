import ./examples { fading_answers, finished_run }

test "places are ranked by their hits, and then by nearness to the cross" {
  hits = hits_by_place(finished_run(fading_answers).trials)
  expect hits == [2, 2, 3, 1, 3, 4, 4, 1, 4, 2, 1, 0]
  expect strongest_first(hits) == [5, 6, 8, 2, 4, 1, 9, 0, 7, 10, 3, 11]
}

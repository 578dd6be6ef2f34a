import test_tabs { css, open_tab }
import ./examples { fading_answers, finished_run }
import ./player { give, open_results, watch }

with test_tabs

test "each delay's estimate is three times the letters in place per row" {
  tab = open_results(finished_run(fading_answers))
  expect tab.texts(css("h1"))
    == ["You had 10.0 letters as the sign went dark, and 5.0 a second later."]
  expect tab.texts(css(".delays tbody tr")) == [
    "50 ms 10 of 12 10.0 of 12",
    "200 ms 8 of 12 8.0 of 12",
    "500 ms 4 of 12 4.0 of 12",
    "1000 ms 5 of 12 5.0 of 12",
  ]
}

test "a run that shows no fade says so" {
  (rows, words) =
    each((["BCDF", "GHJK", "LMNP"], "No fade shows"), (["", "", ""], "blind guessing"))
  tab = open_results(finished_run(List.filled_by(12, i => rows[i % 3])))
  expect tab.has_text(css(".verdict"), words)
}

test "more signs are added to those already read" {
  set_time_limit(120s)
  tab = open_results(finished_run(fading_answers))
  tab.set_frame_rate(20)
  tab.click("Sharpen it with 12 more signs")
  expect tab.is_visible("12 of 24 read")

  // This player has the whole sign for 200 ms, and then only the first letter of each row.
  for _ in 0..12 {
    seen = watch(tab)
    give(tab, seen.asked().first_bytes(if seen.delay_ms <= 200 { 4 } else { 1 }))
  }

  tab.click("See your results")
  expect tab.texts(css(".delays tbody tr")) == [
    "50 ms 22 of 24 11.0 of 12",
    "200 ms 20 of 24 10.0 of 12",
    "500 ms 7 of 24 3.5 of 12",
    "1000 ms 8 of 24 4.0 of 12",
  ]
}

test "results give way when another tab starts over" {
  first = open_results(finished_run(fading_answers))
  second = open_tab("/")
  second.click("Start over")
  second.click("Forget them")
  expect first.is_visible("Check in")
}

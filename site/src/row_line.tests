import test_tabs { BrowserTab, css, open_tab }
import ./examples { finished_run, owing_only, right_answers, run_with_rows, trial }
import ./player {
  LargeWindow, flash_too_long, give, open_results, open_saved, read_wholes, saved_run, watch,
}
import ./run { Run }
import ./viewport { Viewport }

with test_tabs, Viewport = LargeWindow {}

const advice = "row is well ahead. Try to take in all three."
const staring_line = "By row: top 9 of 16, middle 14 of 16, bottom 5 of 16. The middle {advice}"

fn lines(tab: BrowserTab) -> List<Text> { tab.texts(css(".by-row")) }

test "the rows' letters in place add up to the tally's, and aren't copied" {
  tab = open_results(run_with_rows(1, [9, 14, 5]))
  expect lines(tab) == [staring_line]
  expect tab.has_text(css(".tally"), "You got 28 letters in place")
  tab.click("Copy result")
  expect tab.copied() == """
    Before the Neon Fades
    ●●●●●●●●●○○○ 50 ms
    ●●●●●●●○○○○○ 200 ms
    ●●●●●●○○○○○○ 500 ms
    ●●●●●●○○○○○○ 1000 ms
    I had 9.0 letters as the sign went dark, and 6.0 a second later.
    """
}

test "the line by row names a row only if it's well ahead of both the others" {
  (rounds, in_place, words) = each(
    (1, [12, 8, 8], "top 12 of 16, middle 8 of 16, bottom 8 of 16. The top {advice}"),
    (1, [12, 9, 0], "top 12 of 16, middle 9 of 16, bottom 0 of 16."),
    (2, [20, 20, 4], "top 20 of 32, middle 20 of 32, bottom 4 of 32."),
    (2, [0, 0, 0], "top 0 of 32, middle 0 of 32, bottom 0 of 32."),
    (2, [1, 0, 9], "top 1 of 32, middle 0 of 32, bottom 9 of 32. The bottom {advice}"),
  )
  expect lines(open_results(run_with_rows(rounds, in_place))) == ["By row: {words}"]
}

test "letters from the wrong row count for neither row" {
  tab = open_results(finished_run(["GHJK"] + right_answers[1..]))
  expect lines(tab) == ["By row: top 12 of 16, middle 16 of 16, bottom 16 of 16."]
}

test "warm-up signs, signs that were left out and whole signs aren't in the line by row" {
  set_time_limit(120s)
  tab = open_tab("/")
  tab.set_frame_rate(20)
  tab.click("Pit stop")
  tab.click("Check in")
  for _ in 0..3 {
    give(tab, watch(tab).asked())
    tab.click("Go on")
  }

  flash_too_long(tab)
  var scores: List<List<Int>> = [[3, 2, 2, 2], [4, 4, 3, 3], [2, 1, 1, 1]]
  for _ in 0..12 {
    seen = watch(tab)
    give(tab, seen.asked().first_bytes(scores[Int(seen.row)].remove(0)))
  }

  tab.click("See your results")
  expect lines(tab) == [staring_line]
  tab.click("Try the whole sign")
  read_wholes(tab, [4; 6])
  tab.click("See your results")
  expect lines(tab) == [staring_line]
}

test "a new round joins the line by row once it's finished, as it joins the table of delays" {
  set_time_limit(120s)
  tab = open_results(run_with_rows(1, [9, 14, 5]))
  tab.set_frame_rate(20)
  tab.click("Sharpen it with 12 more signs")
  for _ in 0..11 { give(tab, watch(tab).asked()) }
  tab.click("Take a break")
  tab.click("See your results")
  expect lines(tab) == [staring_line]
  expect tab.has_text(css(".tally"), "You got 28 letters in place")

  tab.click("Carry on")
  give(tab, watch(tab).asked())
  tab.click("See your results")
  expect lines(tab) == ["By row: top 25 of 32, middle 30 of 32, bottom 21 of 32."]
  expect tab.has_text(css(".tally"), "You got 76 letters in place")
}

test "the line by row is under the table of delays, on a desk and on a narrow phone" {
  tab = open_results(run_with_rows(1, [9, 14, 5]))
  tab.resize(each(1280, 320), 640)
  (delays, line) = (tab.bounding_box(css(".delays")), tab.bounding_box(css(".by-row")))
  expect line.x == delays.x and line.y >= delays.y + delays.height
  expect not tab.overflows_horizontally(css("html, .by-row"))
}

test "the first screen has the line by row under its welcome, until the run is forgotten" {
  run = run_with_rows(1, [9, 14, 5])
  tab = open_results(run)
  tab.resize(320, 640)
  tab.reload()
  expect tab.texts(css(".steps ~ p")) == ["Welcome back. You've read 12 of 12 signs.", staring_line]
  expect not tab.overflows_horizontally(css("html, .by-row"))
  expect saved_run(tab) == run
  tab.click("Start over")
  tab.click("Forget them")
  expect tab.is_visible("Check in") and lines(tab) == []
}

test "a run that has begun with no sign read has no line by row" {
  var run = Run(1)
  expect run.ask(trial(:short, :top, "").question)
  tab = open_saved(run)
  expect tab.is_visible("Welcome back. You've read 0 of 12 signs.") and lines(tab) == []
}

test "the first screen doesn't give away the row that's still owed" {
  owed = each(Row.top, Row.middle, Row.bottom)
  first_round = open_saved(owing_only(Run(1), :long, owed))
  expect first_round.is_visible("Welcome back. You've read 11 of 12 signs.")
  expect lines(first_round) == []
  first_round.close()

  var run = run_with_rows(1, [9, 14, 5])
  run.extend()
  sharpening = open_saved(owing_only(run, :long, owed))
  expect sharpening.is_visible("Welcome back. You've read 23 of 24 signs.")
  expect lines(sharpening) == [staring_line]
}

test "the first screen's line by row follows a round that's finished in another tab" {
  var run = run_with_rows(1, [9, 14, 5])
  run.extend()
  first = open_saved(owing_only(run, :long, :top))
  second = open_tab("/")
  second.set_frame_rate(20)
  second.click("Carry on")
  seen = watch(second)
  expect lines(first) == [staring_line]
  give(second, seen.asked())
  expect lines(first) == ["By row: top 25 of 32, middle 30 of 32, bottom 21 of 32."]
}

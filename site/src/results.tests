import json
import test_tabs { css, wait }
import ./examples {
  answers, fading_answers, finished_run, glimpse, right_answers, run_scoring, spread_evenly,
  with_wholes,
}
import ./player {
  LargeWindow, flash_too_long, give, letters_in, open_results, open_saved, open_wholes, read_wholes,
  saved_run, see_nothing, watch, watch_whole,
}
import ./run { Run }
import ./trial { WholeTrial }
import ./viewport { Viewport }

with test_tabs, Viewport = LargeWindow {}

test "each delay's estimate is three times the letters in place per row" {
  tab = open_results(finished_run(fading_answers))
  expect tab.texts(css("h1"))
    == ["You had 10.0 letters as the sign went dark, and 5.0 a second later."]
  expect tab.texts(css(".delays tbody tr")) == [
    "50 ms 10 of 12 10.0 of 12",
    "200 ms 8 of 12 8.0 of 12",
    "500 ms 4 of 12 4.0 of 12",
    "1000 ms 5 of 12 5.0 of 12",
  ]
}

test "a run that shows no fade says so" {
  (rows, words) =
    each((["BCDF", "GHJK", "LMNP"], "No fade shows"), (["", "", ""], "blind guessing"))
  tab = open_results(finished_run(List.filled_by(12, i => rows[i % 3])))
  expect tab.has_text(css(".verdict"), words)
}

test "more signs are added to those already read" {
  set_time_limit(120s)
  tab = open_results(finished_run(fading_answers))
  tab.set_frame_rate(20)
  tab.click("Sharpen it with 12 more signs")
  expect tab.is_visible("12 of 24 read")

  // The first sign is left out, because the tab is hidden.
  tab.press("enter")
  tab.hide()
  tab.show()

  // This player has the whole sign for 200 ms, and then only the first letter of each row.
  var last_sign = ""
  for _ in 0..12 {
    seen = watch(tab)
    last_sign = seen.letters
    give(tab, seen.asked().first_bytes(if seen.delay_ms <= 200 { 4 } else { 1 }))
  }

  tab.click("See your results")
  expect tab.texts(css(".delays tbody tr")) == [
    "50 ms 22 of 24 11.0 of 12",
    "200 ms 20 of 24 10.0 of 12",
    "500 ms 7 of 24 3.5 of 12",
    "1000 ms 8 of 24 4.0 of 12",
  ]
  expect letters_in(tab, ".afterimage", 12) == last_sign
  expect tab.is_visible(
    "Left out and replaced: 1 sign that didn't show on time, was partly off the screen or was interrupted."
  )
}

test "a run of 228 can be sharpened, and one of 240 can't" {
  shorter = open_results(run_scoring([List.filled(57, 2)]))
  shorter.click("Sharpen it with 12 more signs")
  expect shorter.is_visible("228 of 240 read")
  shorter.close()

  longest = open_results(run_scoring([List.filled(60, 2)]))
  expect longest.texts(css("header button")) == ["Try the whole sign", "Copy result", "Start over"]
}

test "while a run is sharpened, its results are those from when it was last finished" {
  set_time_limit(120s)
  tab = open_results(finished_run(right_answers))
  tab.click("Copy result")
  postcard_before = tab.copied()
  tab.click("Sharpen it with 12 more signs")
  tab.press("enter")
  tab.hide()
  tab.show()
  see_nothing(tab, 5)
  tab.click("Take a break")
  tab.reload()
  expect tab.is_visible("Welcome back. You've read 17 of 24 signs.")
  expect tab.texts(css("button")) == ["Carry on", "See your results", "Start over"]

  tab.click("See your results")
  tab.click("Every sign you read")
  expect tab.is_visible("These results cover your first 12 signs. Finish all 24 to sharpen them.")
  expect tab.texts(css(".point text")) == ["12.0", "12.0", "12.0", "12.0"]
  expect tab.count(css(".signs tbody tr")) == 12 and tab.has_text(css(".tally"), "left 0 blank")
  expect letters_in(tab, ".afterimage", 12) == "BCDFGHJKLMNP"
  expect tab.is_visible("Every flash was on time, so no sign was left out.")
  expect tab.texts(css(".actions button")) == ["Carry on", "Copy result", "Start over"]
  tab.set_clipboard("")
  tab.click("Copy result")
  expect tab.copied() == postcard_before

  tab.click("Carry on")
  see_nothing(tab, 7)
  tab.click("See your results")
  tab.click("Every sign you read")
  expect tab.texts(css(".point text")) == ["6.0", "6.0", "6.0", "6.0"]
  expect tab.count(css(".signs tbody tr")) == 24 and tab.has_text(css(".left-out"), ": 1 sign ")
  expect not tab.screen().contains("These results cover")
}

test "a run that's never been finished has no results, even if its signs so far are balanced" {
  tab = open_saved(Run(2))
  saved = json.encode(finished_run(right_answers))
  tab.store(:local, "run", saved.replace(`"rounds":1`, `"rounds":2`))
  expect tab.is_visible("Welcome back. You've read 12 of 24 signs.")
  expect tab.texts(css("button")) == ["Carry on", "Start over"]
}

test "the verdict says when the line is halfway down, and whether that could be luck" {
  noisy = open_results(finished_run(fading_answers[..9] + ["", "GHJK", "LM--"]))
  expect noisy.has_text(css(".verdict"), "could be luck")
  noisy.close()

  // The line goes from 10 to 2, and so passes 6 midway between 200 and 500 ms.
  steep = open_results(finished_run(fading_answers[..9] + ["B", "G", ""]))
  expect steep.texts(css(".verdict")) == ["Half of what faded was gone in about 350 ms."]
}

fn summary_of(run: Run) -> Text { open_results(run).texts(css("h1, .verdict")).join(" ") }

const luck_warning = "With this few signs, though, the drop could be luck."

test "a drop of exactly twice the combined error could be luck, in whatever order it was scored" {
  last = each([2, 0, 0, 3, 3, 2], [3, 2, 0, 0, 2, 3], [0, 0, 2, 2, 3, 3])
  expect summary_of(run_scoring([[3, 2, 4, 2, 4, 3], [2], [2], last]))
    == "You had 9.0 letters as the sign went dark, and 5.0 a second later. "
      + "Half of what faded was gone in about 150 ms. {luck_warning}"
}

test "a drop that's one letter in place past twice the combined error has no warning of luck" {
  summary = summary_of(run_scoring([[3, 2, 4, 2, 4, 3], [2], [2], [2, 0, 0, 3, 2, 2]]))
  expect summary.starts_with("You had 9.0 letters as the sign went dark, and 4.5 a second later.")
  expect summary.ends_with(" ms.")
}

test "a drop of twice the error could be luck when the errors aren't round numbers" {
  summary = summary_of(run_scoring([[3, 3, 4, 4, 4, 4], [2], [2], [2, 3, 3, 3, 3, 4]]))
  expect summary.starts_with("You had 11.0 letters as the sign went dark, and 9.0 a second later.")
  expect summary.ends_with(luck_warning)
}

test "a drop of twice the error could be luck when it isn't a whole number of hundredths" {
  summary =
    summary_of(run_scoring([[3, 3, 3, 4, 4, 4, 4, 4, 4], [2], [2], [3, 3, 3, 3, 3, 3, 3, 4, 4]]))
  expect summary.starts_with("You had 11.0 letters as the sign went dark, and 9.7 a second later.")
  expect summary.ends_with(luck_warning)
}

// The two drops are 0.91 and 1.00 letters, though both are shown as 6.5 less 5.5.
test "the verdict goes by the estimates before they're rounded to tenths" {
  (in_place, words) = each(
    (71, "No fade shows between those two. More signs may bring one out."),
    (72, "Half of what faded was gone in about 190 ms."),
  )
  scores = [in_place, 66, 64, 61].map(total => spread_evenly(total, 33))
  expect summary_of(run_scoring(scores))
    == "You had 6.5 letters as the sign went dark, and 5.5 a second later. {words}"
}

test "every sign is listed, with the number that were left out" {
  var run = finished_run(fading_answers)
  run.leave_out()
  run.leave_out()
  tab = open_results(run)
  tab.click("Every sign you read")
  lines = tab.texts(css(".signs tbody tr"))
  expect lines.size == 12
  expect lines[1] == "2 middle GHJK GHJX 3 50 100"
  expect lines[11] == "12 bottom LMNP L--R 1 1000 100"
  expect tab.is_visible(
    "Left out and replaced: 2 signs that didn't show on time, were partly off the screen or were interrupted."
  )
}

test "the result can be copied for a friend" {
  tab = open_results(finished_run(fading_answers))
  tab.click("Copy result")
  expect tab.is_visible("Copied")
  expect tab.copied() == """
    Before the Neon Fades
    ●●●●●●●●●●○○ 50 ms
    ●●●●●●●●○○○○ 200 ms
    ●●●●○○○○○○○○ 500 ms
    ●●●●●○○○○○○○ 1000 ms
    I had 10.0 letters as the sign went dark, and 5.0 a second later.
    """
  wait(2s)
  expect tab.is_visible("Copy result")
}

test "the results fit a phone" {
  tab = open_results(finished_run(fading_answers))
  tab.resize(340, 640)
  tab.click("Every sign you read")
  expect not tab.overflows_horizontally(css("html"))
}

test "the results open at their top, even from a page that was scrolled" {
  tab = open_results(finished_run(fading_answers))
  tab.resize(340, 480)
  tab.reload()
  tab.click("See your results")
  expect tab.bounding_box(css(".eyebrow")).y >= 0.0
}

test "the signs of a long run come a page at a time" {
  tab = open_results(finished_run(fading_answers + fading_answers + fading_answers))
  tab.click("Every sign you read")
  expect tab.count(css(".signs tbody tr")) == 25
  tab.click("Next page")
  expect tab.texts(css(".signs tbody tr")).last() == "36 bottom LMNP L--R 1 1000 100"
}

test "the six whole signs are listed, and fit a narrow phone" {
  var run = finished_run(fading_answers)
  expect run.ask_whole(glimpse(:instant))
  expect run.record_whole(WholeTrial {
    glimpse: glimpse(:instant),
    answers: answers("BC-F LJ-- --NZ"),
  })

  tab = open_results(with_wholes(run, [0, 12, 5, 9, 1]))
  expect tab.texts(css(".wholes tbody tr")) == [
    "1 BCDF GHJK LMNP BC-F LJ-- --NZ 4",
    "2 BCDF GHJK LMNP ---- ---- ---- 0",
    "3 BCDF GHJK LMNP BCDF GHJK LMNP 12",
    "4 BCDF GHJK LMNP BCDF G--- ---- 5",
    "5 BCDF GHJK LMNP BCDF GHJK L--- 9",
    "6 BCDF GHJK LMNP B--- ---- ---- 1",
  ]
  expect tab.is_visible("No whole sign was left out.")
  expect tab.is_visible("Every flash was on time, so no sign was left out.")
  expect tab.has_text(css(".method"), "asked for the whole sign, the same people")
  tab.resize(320, 640)
  expect not tab.overflows_horizontally(css("html, .wholes"))
}

test "whole signs that are mistimed or interrupted are replaced, and have their own count" {
  set_time_limit(120s)
  tab = open_wholes(finished_run(fading_answers))
  read_wholes(tab, [4, 5])
  flash_too_long(tab)
  expect tab.is_visible("2 of 6 whole signs read")
  read_wholes(tab, [4])
  _ = watch_whole(tab)
  tab.reload()
  tab.set_frame_rate(20)
  tab.click("See your results")
  expect tab.count(css(".comparison, .span, .wholes")) == 0
    and tab.is_visible("3 of 6 whole signs read")
  expect not tab.screen().contains("no sign was left out")

  tab.click("Finish the whole signs")
  expect tab.has_text(css(".message"), "was interrupted")
    and tab.is_visible("3 of 6 whole signs read")
  read_wholes(tab, [5, 4, 5])
  tab.click("See your results")
  expect tab.count(css(".wholes tbody tr")) == 6 and saved_run(tab).left_out == 0
  expect tab.texts(css(".whole-signs > p, .left-out")) == [
    "Left out and replaced: 2 whole signs that didn't show on time, were partly off the screen or were interrupted.",
    "Of the signs that asked for one row, none was left out.",
  ]
}

// All that the results show and copy, once the replay has ended.
fn all_results(run: Run) -> (Text, Text?) {
  tab = open_results(run)
  wait(10s)
  tab.click("Copy result")
  shown = (tab.screen(), tab.copied())
  tab.close()
  shown
}

test "until all six whole signs are read, the results show nothing from them but how many there are" {
  var good = with_wholes(finished_run(fading_answers), [12, 12, 12, 12, 12])
  good.leave_out_whole()
  expect all_results(good)
    == all_results(with_wholes(finished_run(fading_answers), [0, 1, 0, 2, 0]))
}

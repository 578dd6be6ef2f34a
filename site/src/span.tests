import test_tabs { BrowserTab, css }
import ./examples {
  fading_answers, finished_run, run_scoring, run_with_rows, spread_evenly, with_wholes,
}
import ./player { LargeWindow, letters_in, open_results, read_wholes, see_nothing }
import ./viewport { Viewport }

fn sentence(tab: BrowserTab) -> Text { tab.texts(css(".comparison")).join("") }

fn sentence_for(row_scores: [Int], whole_scores: [Int]) -> Text {
  tab = open_results(with_wholes(run_scoring([row_scores]), whole_scores))
  words = sentence(tab)
  tab.close()
  words
}

// All that the results say of the signs that asked for one row.
fn row_results(tab: BrowserTab) -> List<Text> {
  tab.click("Every sign you read")
  tab.texts(css("h1, .verdict, .point text, .mixups, .delays tbody tr, .signs tbody tr"))
    + [letters_in(tab, ".afterimage", 12), tab.attribute(css(".fade"), "d") else ""]
}

test "six whole signs give a span and a lead, and leave the rest of the results as they were"
    with test_tabs, Viewport = LargeWindow {} {
  set_time_limit(120s)
  tab = open_results(finished_run(["BCDX", "GHJ-", "LMNK"] + fading_answers[3..]))
  tab.set_frame_rate(20)
  before = row_results(tab)
  tab.click("Copy result")
  postcard_before = tab.copied() else ""
  tab.click("Try the whole sign")
  read_wholes(tab, [4, 5, 4, 5, 4, 5])
  tab.click("See your results")
  expect sentence(tab)
    == "You could name 4.5 letters, but had 9.0. That's 4.5 more than you could say."
  expect tab.count(css(".offer")) == 0
  expect row_results(tab) == before and tab.count(css(".signs tbody tr")) == 12
  tab.click("Copy result")
  expect tab.copied() == "{postcard_before}\nAsked for the whole sign, I could name 4.5."
}

test "a lead has to be a whole letter, and a small one could be luck" with test_tabs {
  expect sentence_for([4, 0, 2], [5, 5, 5, 5, 5, 5])
    == "You could name 5.0 letters, but had 6.0. That's 1.0 more than you could say. "
      + "With this few signs, the lead could be luck."
  expect sentence_for([4, 0, 2], [5, 5, 5, 5, 5, 6])
    == "You could name 5.2 letters, and had 6.0. No lead shows."
  expect sentence_for([4, 0, 2], [8, 8, 8, 8, 8, 8])
    == "You could name 8.0 letters, and had 6.0. No lead shows."
  expect sentence_for([4, 4, 4], [12, 12, 12, 12, 12, 12])
    == "You could name 12.0 letters, and had 12.0. No lead shows."
}

test "the lead is between the two figures as they're shown" with test_tabs {
  scores = [3, 3, 3, 3, 3, 3, 3, 3, 3, 2, 2, 2]
  expect sentence_for(scores, [4, 4, 4, 4, 5, 5])
    == "You could name 4.3 letters, but had 8.3. That's 4.0 more than you could say."

  // These are 8.25 and 7.33, which are less than a letter apart.
  expect sentence_for(scores, [7, 7, 7, 7, 8, 8]).contains("That's 1.0 more")
}

// The verdict and the lead, after a run of 48 in which this many signs at 50 ms score 1, and all
// else is blank.
fn words_after_scoring(signs: Int) -> List<Text> {
  played = run_scoring([spread_evenly(signs, 12)])
  open_results(with_wholes(played, List.filled(6, 0))).texts(css(".verdict, .comparison"))
}

test "someone who's told that they were guessing has no lead" with test_tabs {
  expect words_after_scoring(4) == [
    "That's close to blind guessing, so there's no fade to measure.",
    "You could name 0.0 letters, and had 1.0. No lead shows.",
  ]
}

test "someone who's told that they were guessing can still have a row that's well ahead"
    with test_tabs {
  tab = open_results(with_wholes(run_with_rows(1, [4, 0, 0]), List.filled(6, 0)))
  expect tab.texts(css(".verdict, .comparison, .by-row")) == [
    "That's close to blind guessing, so there's no fade to measure.",
    "You could name 0.0 letters, and had 1.0. No lead shows.",
    "By row: top 4 of 16, middle 0 of 16, bottom 0 of 16. "
      + "The top row is well ahead. Try to take in all three.",
  ]
}

test "someone who's just past guessing keeps their lead" with test_tabs {
  words = words_after_scoring(6)
  expect not words[0].contains("guessing")
  expect words[1] == "You could name 0.0 letters, but had 1.5. That's 1.5 more than you could say."
}

test "sharpening keeps the span, and the sentence follows the estimate that's shown"
    with test_tabs, Viewport = LargeWindow {} {
  set_time_limit(120s)
  tab = open_results(with_wholes(run_scoring([[3, 3, 3]]), [4, 5, 4, 5, 4, 5]))
  tab.click("Sharpen it with 12 more signs")
  see_nothing(tab, 5)
  tab.click("Take a break")
  tab.click("See your results")
  expect sentence(tab)
    == "You could name 4.5 letters, but had 9.0. That's 4.5 more than you could say."
  tab.click("Carry on")
  see_nothing(tab, 7)
  tab.click("See your results")
  expect sentence(tab) == "You could name 4.5 letters, and had 4.5. No lead shows."
}

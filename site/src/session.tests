// Reloads and other tabs, which can come between a sign and its answer.
import test_tabs { BrowserTab, css, open_tab, wait }
import ./examples { right_answers, trial }
import ./player { check_in, give, has_arrow, open_saved, saved_run, type_row, watch }

with test_tabs

fn is_asking(tab: BrowserTab) -> Bool { tab.count(css(".keypad")) == 1 }
fn is_marked(tab: BrowserTab) -> Bool { tab.count(css(".marks")) == 1 }
fn says_interrupted(tab: BrowserTab) -> Bool { tab.screen().contains("was interrupted") }

// How many signs the saved run has as read, and how many as left out.
fn counts(tab: BrowserTab) -> (Int, Int) { (saved_run(tab).trials.size, saved_run(tab).left_out) }

test "a question that a reload interrupts is left out once, and its delay and row are asked afresh" {
  var nearly_done = Run(1)
  for index in 1..12 {
    played = trial(Delay.all[index / 3], Row.all[index % 3], right_answers[index])
    expect nearly_done.ask(played.question)
    expect nearly_done.record(played)
  }

  tab = open_saved(nearly_done)
  tab.set_frame_rate(20)
  tab.click("Carry on")
  lost = watch(tab)
  tab.reload()
  tab.click("Carry on")
  expect not is_asking(tab) and not has_arrow(tab)
  expect tab.is_visible("That one doesn't count") and says_interrupted(tab)
  expect tab.is_visible("11 of 12 read")

  tab.reload()
  tab.set_frame_rate(20)
  tab.click("Carry on")
  expect not says_interrupted(tab)
  fresh = watch(tab)
  expect fresh.letters != lost.letters and fresh.row == :top and fresh.delay_ms == 50
  give(tab, fresh.asked())
  tab.click("See your results")
  expect tab.texts(css(".point text")) == ["12.0", "12.0", "12.0", "12.0"]
  expect tab.texts(css(".left-out"))
    == ["Left out and replaced: 1 sign that didn't show on time or was interrupted."]
}

test "another tab costs nothing until it presses on, and then the first can't answer" {
  first = check_in()
  seen = watch(first)
  second = open_tab("/")
  give(first, seen.asked())
  expect first.is_visible("4 of 4 in place") and counts(first) == (1, 0)

  lost = watch(first)
  second.click("Carry on")
  expect not is_asking(second) and not has_arrow(second) and says_interrupted(second)
  expect says_interrupted(first)
  give(first, lost.asked())
  expect not is_marked(first) and counts(first) == (1, 1)
}

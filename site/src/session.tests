// Reloads and other tabs, which can come between a sign and its answer.
import json
import random
import test_tabs { BrowserTab, css, open_tab, wait }
import ./examples { finished_run, right_answers, trial }
import ./player { check_in, give, has_arrow, open_results, open_saved, saved_run, type_row, watch }

with test_tabs

fn is_asking(tab: BrowserTab) -> Bool { tab.count(css(".keypad")) == 1 }
fn is_marked(tab: BrowserTab) -> Bool { tab.count(css(".marks")) == 1 }
fn says_interrupted(tab: BrowserTab) -> Bool { tab.screen().contains("was interrupted") }

// How many signs the saved run has as read, and how many as left out.
fn counts(tab: BrowserTab) -> (Int, Int) { (saved_run(tab).trials.size, saved_run(tab).left_out) }

test "a question that a reload interrupts is left out once, and its delay and row are asked afresh" {
  var nearly_done = Run(1)
  for index in 1..12 {
    played = trial(Delay.all[index / 3], Row.all[index % 3], right_answers[index])
    expect nearly_done.ask(played.question)
    expect nearly_done.record(played)
  }

  tab = open_saved(nearly_done)
  tab.set_frame_rate(20)
  tab.click("Carry on")
  lost = watch(tab)
  tab.reload()
  tab.click("Carry on")
  expect not is_asking(tab) and not has_arrow(tab)
  expect tab.is_visible("That one doesn't count") and says_interrupted(tab)
  expect tab.is_visible("11 of 12 read")

  tab.reload()
  tab.set_frame_rate(20)
  tab.click("Carry on")
  expect not says_interrupted(tab)
  fresh = watch(tab)
  expect fresh.letters != lost.letters and fresh.row == :top and fresh.delay_ms == 50
  give(tab, fresh.asked())
  tab.click("See your results")
  expect tab.texts(css(".point text")) == ["12.0", "12.0", "12.0", "12.0"]
  expect tab.texts(css(".left-out"))
    == ["Left out and replaced: 1 sign that didn't show on time or was interrupted."]
}

test "another tab costs nothing until it presses on, and then the first can't answer" {
  first = check_in()
  seen = watch(first)
  second = open_tab("/")
  give(first, seen.asked())
  expect first.is_visible("4 of 4 in place") and counts(first) == (1, 0)

  lost = watch(first)
  second.click("Carry on")
  expect not is_asking(second) and not has_arrow(second) and says_interrupted(second)
  expect says_interrupted(first)
  give(first, lost.asked())
  expect not is_marked(first) and counts(first) == (1, 1)
}

test "a question keeps what's been typed when its tab is hidden, or another is opened and saves" {
  first = check_in()
  row = watch(first).asked()
  type_row(first, row[..2])
  first.hide()
  second = open_tab("/")
  var elsewhere = saved_run(second)
  elsewhere.leave_out()
  first.store(:local, "run", json.encode(elsewhere))
  first.show()
  give(first, row[2..])
  expect first.is_visible("4 of 4 in place") and counts(first) == (1, 1)
}

test "a run isn't forgotten when its very first question is interrupted" {
  tab = check_in()
  _ = watch(tab)
  for is_first_time in [true, false] {
    tab.reload()
    expect tab.is_visible("Welcome back. You've read 0 of 24 signs.")
    tab.click("Carry on")
    expect says_interrupted(tab) == is_first_time and counts(tab) == (0, 1)
  }
}

// The tabs are in two browsers, so that the test decides whether each hears of the other's saves.
// The player goes on after every turn, and types what they last saw flash in that tab.
test "a sign is answered on the page that flashed it, or else left out, and just once" {
  set_time_limit(120s)
  var rng = random.new(each(0..6))
  tabs = [check_in(), open_tab("/", browser: "second")]
  give(tabs[0], watch(tabs[0]).asked())
  tabs[1].store(:local, "run", tabs[0].stored(:local, "run"))
  tabs[1].set_frame_rate(20)

  var signs_read = 1, left_out = 0, remembered: [Text; 2] = ["", ""]
  var is_waiting = false, flashed_by: Int? = none, here = 0
  for _ in 0..30 {
    here = if rng.chance(0.3) { 1 - here } else { here }
    (tab, other) = (tabs[here], tabs[1 - here])
    if rng.chance(0.2) {
      tab.hide()
      tab.show()
    } else if rng.chance(0.2) {
      tab.reload()
      tab.set_frame_rate(20)
      if flashed_by == here { flashed_by = none }
    }

    if flashed_by == here { expect is_asking(tab) }
    if is_asking(tab) {
      give(tab, remembered[here])
      expect is_marked(tab) == (flashed_by == here)
      if flashed_by == here {
        signs_read += 1
        (is_waiting, flashed_by) = (false, none)
      }
    } else if is_waiting or tab.count(css(".welcome")) == 1 {
      tab.click(css("button.primary"))
      expect not is_asking(tab) and says_interrupted(tab) == is_waiting
      if is_waiting { left_out += 1 }
      (is_waiting, flashed_by) = (false, none)
    } else {
      remembered[here] = watch(tab).asked()
      (is_waiting, flashed_by) = (true, some(here))
    }

    expect counts(tab) == (signs_read, left_out)
    other.store(:local, "run", tab.stored(:local, "run"), is_heard: rng.chance(0.5))
  }

  expect saved_run(tabs[0]).trials.all(played => played.points() == 4)
  expect signs_read > 1 and left_out > 0
}

// Another tab sharpens a run of 12 and reads 3 more signs, and this one doesn't hear of it.
fn fall_behind(tab: BrowserTab) -> Run {
  var elsewhere = finished_run(right_answers)
  elsewhere.extend()
  for row in Row.all {
    played = trial(:long, row, "")
    expect elsewhere.ask(played.question)
    expect elsewhere.record(played)
  }

  tab.store(:local, "run", json.encode(elsewhere), is_heard: false)
  elsewhere
}

test "sharpening in a tab that's fallen behind keeps the signs that another has read" {
  tab = open_results(finished_run(right_answers))
  elsewhere = fall_behind(tab)
  tab.click("Sharpen it with 12 more signs")
  expect saved_run(tab) == elsewhere and tab.is_visible("15 of 24 read")
}

type Save = checking_in | starting_over | pressing_on | asking | spoiling | answering

test "so does every other save, when the tab falls behind just before it" {
  save = each(
    Save.checking_in, Save.starting_over, Save.pressing_on, Save.asking, Save.spoiling,
    Save.answering,
  )
  tab = if save == :checking_in { open_tab("/") } else { open_results(finished_run(right_answers)) }
  tab.set_frame_rate(20)
  if save == :starting_over {
    tab.click("Start over")
  } else if save != :checking_in {
    tab.click("Sharpen it with 12 more signs")
  }

  if save is :asking | :spoiling { tab.press("enter") }
  if save == :answering { _ = watch(tab) }
  elsewhere = fall_behind(tab)
  match save {
    :checking_in => tab.click("Check in")
    :starting_over => tab.click("Forget them")
    :pressing_on => tab.click("Light the sign")
    :asking => wait(3s)
    :spoiling => {
      tab.hide()
      tab.show()
    }
    :answering => give(tab, "B")
  }

  expect saved_run(tab).trials == elsewhere.trials
  expect tab.screen().contains("15 of 24") or tab.screen().contains("the 15 signs")
}

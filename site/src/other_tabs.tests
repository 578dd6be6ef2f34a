// Reloads and other tabs, which can come between a sign and its answer, or leave a tab behind.
import json
import random
import test_tabs { BrowserTab, css, open_tab, wait }
import ./examples {
  fading_answers, finished_run, owing_only, right_answers, run_up_to, trial, two_wholes_read,
  with_trials, with_wholes,
}
import ./run { Run }
import ./session { Kind }
import ./sign { Row }
import ./viewport { Viewport }
import ./player {
  LargeWindow, check_in, counts, give, has_arrow, open_results, open_saved, open_wholes,
  play_elsewhere, read_wholes, saved_run, type_row, watch, watch_whole, whole_counts,
}

with test_tabs, Viewport = LargeWindow {}

fn is_asking(tab: BrowserTab) -> Bool { tab.count(css(".keypad")) == 1 }
fn is_marked(tab: BrowserTab) -> Bool { tab.count(css(".marks")) == 1 }
fn says_interrupted(tab: BrowserTab) -> Bool { tab.screen().contains("was interrupted") }

test "a question that a reload interrupts is left out once, and its delay and row are asked afresh" {
  tab = open_saved(owing_only(Run(1), :instant, :top))
  tab.set_frame_rate(20)
  tab.click("Carry on")
  lost = watch(tab)
  tab.reload()
  tab.click("Carry on")
  expect not is_asking(tab) and not has_arrow(tab)
  expect tab.is_visible("That one doesn't count") and says_interrupted(tab)
  expect tab.is_visible("11 of 12 read")

  tab.reload()
  tab.set_frame_rate(20)
  tab.click("Carry on")
  expect not says_interrupted(tab)
  fresh = watch(tab)
  expect fresh.letters != lost.letters and fresh.row == :top and fresh.delay_ms == 50
  give(tab, fresh.asked())
  tab.click("See your results")
  expect tab.texts(css(".point text")) == ["12.0", "12.0", "12.0", "12.0"]
  expect tab.texts(css(".left-out")) == [
    "Left out and replaced: 1 sign that didn't show on time, was partly off the screen or was interrupted.",
  ]
}

test "another tab costs nothing until it presses on, and then the first can't answer" {
  first = check_in()
  seen = watch(first)
  second = open_tab("/")
  give(first, seen.asked())
  expect first.is_visible("4 of 4 in place") and counts(first) == (1, 0)

  lost = watch(first)
  second.click("Carry on")
  expect not is_asking(second) and not has_arrow(second) and says_interrupted(second)
  expect says_interrupted(first)
  give(first, lost.asked())
  expect not is_marked(first) and counts(first) == (1, 1)
}

test "a question keeps what's been typed when its tab is hidden, or another is opened and saves" {
  first = check_in()
  row = watch(first).asked()
  type_row(first, row[..2])
  first.hide()
  second = open_tab("/")
  var elsewhere = saved_run(second)
  elsewhere.leave_out()
  first.store(:local, "run", json.encode(elsewhere))
  first.show()
  give(first, row[2..])
  expect first.is_visible("4 of 4 in place") and counts(first) == (1, 1)
}

test "a run isn't forgotten when its very first question is interrupted" {
  tab = check_in()
  _ = watch(tab)
  for is_first_time in [true, false] {
    tab.reload()
    expect tab.is_visible("Welcome back. You've read 0 of 24 signs.")
    tab.click("Carry on")
    expect says_interrupted(tab) == is_first_time and counts(tab) == (0, 1)
  }
}

test "two tabs that flash at once get one arrow, and it's answered once" {
  first = check_in()
  give(first, watch(first).asked())
  second = open_tab("/")
  second.click("Carry on")
  first.press("enter")
  second.press("enter")
  wait(4s)
  expect has_arrow(first) != has_arrow(second)
  give(if has_arrow(first) { first } else { second }, "B")
  expect not (first.is_visible(css(".marks")) and second.is_visible(css(".marks")))
  expect saved_run(first).left_out == 0
  expect first.is_visible("2 of 24 read") and second.is_visible("2 of 24 read")
}

test "the warm-up gives way, with no apology, to a run that begins in another tab" {
  tab = open_tab("/")
  tab.set_frame_rate(20)
  tab.click("Check in")
  _ = watch(tab)
  tab.store(:local, "run", json.encode(run_up_to(3, 3)))
  expect tab.is_visible("3 of 12 read") and tab.is_visible("Light the sign")
}

test "starting over asks again if more signs were read while it was asking" {
  first = check_in()
  give(first, watch(first).asked())
  first.click("Take a break")
  first.click("Start over")
  second = open_tab("/")
  second.click("Carry on")
  second.set_frame_rate(20)
  give(second, watch(second).asked())

  expect first.is_visible("This forgets the 1 sign that you've read.")
  first.click("Forget them")
  expect saved_run(first).trials.size == 2
  expect first.is_visible("This forgets the 2 signs that you've read.")
  first.click("Forget them")
  expect first.is_visible("Check in") and second.is_visible("Check in")
}

test "results stay up while another tab sharpens the run, and looking at them interrupts nothing" {
  first = open_results(finished_run(right_answers))
  second = open_tab("/")
  second.set_frame_rate(20)
  second.click("See your results")
  second.click("Sharpen it with 12 more signs")
  seen = watch(second)
  expect first.has_text(css(".covers"), "your first 12 signs")
  first.reload()
  first.click("See your results")
  give(second, seen.asked())
  expect second.is_visible("4 of 4 in place") and first.count(css(".results")) == 1

  _ = watch(second)
  first.click("Carry on")
  expect first.has_text(css(".message"), "was interrupted") and first.is_visible("13 of 24 read")
  expect saved_run(first).left_out == 1
}

test "results give way when another tab starts over" {
  first = open_results(finished_run(fading_answers))
  second = open_tab("/")
  second.click("Start over")
  second.click("Forget them")
  expect first.is_visible("Check in")
}

// The tabs are in two browsers, so that the test decides whether each hears of the other's saves.
// The player goes on after every turn, and types what they last saw flash in that tab.
test "a sign is answered on the page that flashed it, or else left out, and just once" {
  set_time_limit(120s)
  var rng = random.new(each(0..6))
  tabs = [check_in(), open_tab("/", browser: "second")]
  give(tabs[0], watch(tabs[0]).asked())
  tabs[1].store(:local, "run", tabs[0].stored(:local, "run"))
  tabs[1].set_frame_rate(20)

  var signs_read = 1, left_out = 0, remembered: [Text; 2] = ["", ""]
  var is_waiting = false, flashed_by: Int? = none, here = 0
  for _ in 0..30 {
    here = if rng.chance(0.3) { 1 - here } else { here }
    (tab, other) = (tabs[here], tabs[1 - here])
    if rng.chance(0.2) {
      tab.hide()
      tab.show()
    } else if rng.chance(0.2) {
      tab.reload()
      tab.set_frame_rate(20)
      if flashed_by == here { flashed_by = none }
    }

    if flashed_by == here { expect is_asking(tab) }
    if is_asking(tab) {
      give(tab, remembered[here])
      expect is_marked(tab) == (flashed_by == here)
      if flashed_by == here {
        signs_read += 1
        (is_waiting, flashed_by) = (false, none)
      }
    } else if is_waiting or tab.count(css(".welcome")) == 1 {
      tab.click(css("button.primary"))
      expect not is_asking(tab) and says_interrupted(tab) == is_waiting
      if is_waiting { left_out += 1 }
      (is_waiting, flashed_by) = (false, none)
    } else {
      remembered[here] = watch(tab).asked()
      (is_waiting, flashed_by) = (true, some(here))
    }

    expect counts(tab) == (signs_read, left_out)
    other.store(:local, "run", tab.stored(:local, "run"), is_heard: rng.chance(0.5))
  }

  expect saved_run(tabs[0]).trials.all(played => played.points() == 4)
  expect signs_read > 1 and left_out > 0
}

test "checking in keeps a run that was played in another tab meanwhile" {
  tab = open_tab("/")
  run = finished_run(fading_answers)
  play_elsewhere(tab, run)
  tab.click("Check in")
  expect saved_run(tab) == run
  expect tab.is_visible("Welcome back. You've read 12 of 12 signs.")
}

test "a tab that missed another's arrow asks neither that question nor its own" {
  tab = check_in()
  var run = saved_run(tab)
  expect run.ask(trial(:long, :bottom, "").question)
  tab.press("enter")
  play_elsewhere(tab, run)
  wait(3s)
  expect not has_arrow(tab) and saved_run(tab) == run
  tab.click("Light the sign")
  expect tab.has_text(css(".message"), "was interrupted")
  expect saved_run(tab).trials == [] and saved_run(tab).left_out == 1
}

test "an answer that comes too late isn't marked, and isn't taken for the waiting question's" {
  tab = check_in()
  seen = watch(tab)
  play_elsewhere(tab, run_up_to(12, 11))
  give(tab, seen.asked())
  expect tab.has_text(css(".message"), "was interrupted") and saved_run(tab) == run_up_to(12, 11)
  tab.click("Light a fresh sign")
  expect saved_run(tab).left_out == 1
  give(tab, watch(tab).asked())
  expect tab.is_visible("4 of 4 in place") and tab.is_visible("12 of 12 read")
}

type Point = before_flash | looking_away | answering | marked

test "whenever a tab falls behind, it marks only what it keeps, and can finish the run" {
  set_time_limit(120s)
  (asked, answered) = each((11, 10), (11, 11), (12, 11), (12, 12))
  point = each(Point.before_flash, Point.looking_away, Point.answering, Point.marked)
  tab = check_in()
  if point is :answering | :marked { _ = watch(tab) }
  if point == :marked { give(tab, "-") }
  elsewhere = run_up_to(asked, answered)
  play_elsewhere(tab, elsewhere)
  if point == :looking_away {
    tab.press("enter")
    tab.hide()
    tab.show()
  }

  for _ in 0..7 {
    if tab.count(css(".keypad")) == 1 {
      read_before = saved_run(tab).trials.size
      give(tab, "B")
      expect tab.count(css(".marks")) == saved_run(tab).trials.size - read_before
    } else if tab.count(css(".stage")) == 1 {
      tab.press("enter")
      wait(2500ms)
    }
  }

  expect tab.count(css(".results")) == 1
  expect saved_run(tab).trials[..answered] == elsewhere.trials
}

// Another tab sharpens a run of 12 and reads 3 more signs, and this one doesn't hear of it.
fn fall_behind(tab: BrowserTab) -> Run {
  var sharpened = finished_run(right_answers)
  sharpened.extend()
  elsewhere = with_trials(sharpened, Row.all.map(row => trial(:long, row, "")))
  play_elsewhere(tab, elsewhere)
  elsewhere
}

test "sharpening in a tab that's fallen behind keeps the signs that another has read" {
  tab = open_results(finished_run(right_answers))
  elsewhere = fall_behind(tab)
  tab.click("Sharpen it with 12 more signs")
  expect saved_run(tab) == elsewhere and tab.is_visible("15 of 24 read")
}

type Save = checking_in | starting_over | pressing_on | asking | spoiling | answering

test "no save loses another tab's signs, even if this tab falls behind just before it" {
  save = each(
    Save.checking_in, Save.starting_over, Save.pressing_on, Save.asking, Save.spoiling,
    Save.answering,
  )
  tab = if save == :checking_in { open_tab("/") } else { open_results(finished_run(right_answers)) }
  tab.set_frame_rate(20)
  if save == :starting_over {
    tab.click("Start over")
  } else if save != :checking_in {
    tab.click("Sharpen it with 12 more signs")
  }

  if save is :asking | :spoiling { tab.press("enter") }
  if save == :answering { _ = watch(tab) }
  elsewhere = fall_behind(tab)
  match save {
    :checking_in => tab.click("Check in")
    :starting_over => tab.click("Forget them")
    :pressing_on => tab.click("Light the sign")
    :asking => wait(3s)
    :spoiling => {
      tab.hide()
      tab.show()
    }
    :answering => give(tab, "B")
  }

  expect saved_run(tab).trials == elsewhere.trials
  expect tab.screen().contains("15 of 24") or tab.screen().contains("the 15 signs")
}

test "sharpening leaves out another tab's whole sign, and starting over counts those that it forgets" {
  first = open_wholes(two_wholes_read())
  lost = watch_whole(first)
  second = open_tab("/")
  second.click("See your results")
  expect is_asking(first) and whole_counts(first) == (2, 0)
  second.click("Sharpen it with 12 more signs")
  expect says_interrupted(first) and first.is_visible("2 of 6 whole signs read")
  expect says_interrupted(second) and second.is_visible("12 of 24 read")
  type_row(first, lost[..3])
  expect not is_marked(first) and whole_counts(first) == (2, 1) and counts(first) == (12, 0)

  second.click("Take a break")
  second.click("Start over")
  expect second.is_visible("This forgets the 12 signs and 2 whole signs that you've read.")
  read_wholes(first, [3])
  second.click("Forget them")
  expect whole_counts(first) == (3, 1) and counts(first) == (12, 0)
  expect second.is_visible("This forgets the 12 signs and 3 whole signs that you've read.")
  second.click("Forget them")
  expect saved_run(first) == Run(1) and first.is_visible("Check in")

  first.click("Check in")
  first.click("Skip warm-up")
  expect first.is_visible("0 of 24 read")
}

test "the offer of whole signs leaves out another tab's row, and still says how they're answered" {
  first = open_results(finished_run(right_answers))
  first.set_frame_rate(20)
  first.click("Sharpen it with 12 more signs")
  _ = watch(first)
  second = open_tab("/")
  second.click("See your results")
  second.click("Try the whole sign")
  expect says_interrupted(first) and says_interrupted(second)
  expect second.has_text(css(".message"), "All three rows will be asked for.")
  expect counts(first) == (12, 1) and whole_counts(first) == (0, 0)
}

// Each tab reads its own kind of sign, or both read whole ones. Here too, they're in two browsers.
test "two tabs take turns with either kind of sign, and each is kept or left out just once" {
  set_time_limit(120s)
  (seed, other_kind) = each((1, Kind.one_row), (2, Kind.one_row), (3, Kind.whole))
  var rng = random.new(seed), sharpened = finished_run(right_answers)
  sharpened.extend()
  kinds = [Kind.whole, other_kind]
  count_of = kinds.map(kind => if kind == :whole { 1 } else { 0 })
  tabs = [open_wholes(sharpened), open_tab("/", browser: "second")]
  tabs[1].store(:local, "run", json.encode(sharpened))
  tabs[1].set_frame_rate(20)
  tabs[1].click("See your results")
  tabs[1].click(if other_kind == :whole { "Try the whole sign" } else { "Carry on" })

  var signs_read: [Int; 2] = [12, 0], left_out: [Int; 2] = [0, 0], flashed_by: Int? = none, here = 0
  for _ in 0..24 {
    if signs_read[1] == 6 { break }
    here = if rng.chance(0.4) { 1 - here } else { here }
    tab = tabs[here]
    if is_asking(tab) {
      give(tab, "B")
      expect is_marked(tab) == (flashed_by == here)
      if flashed_by == here {
        signs_read[count_of[here]] += 1
        flashed_by = none
      }
    } else if flashed_by is some(other) {
      tab.press("enter")
      expect says_interrupted(tab)
      left_out[count_of[other]] += 1
      flashed_by = none
    } else {
      if kinds[here] == :whole { _ = watch_whole(tab) } else { _ = watch(tab) }
      flashed_by = here
    }

    expect counts(tab) == (signs_read[0], left_out[0])
    expect whole_counts(tab) == (signs_read[1], left_out[1])
    tabs[1 - here].store(:local, "run", tab.stored(:local, "run"), is_heard: rng.chance(0.5))
  }

  expect signs_read[1] > 0 and left_out[1] > 0
}

test "a tab that's fallen behind neither forgets a whole sign nor adds a seventh" {
  save = each(Save.starting_over, Save.pressing_on, Save.asking, Save.spoiling, Save.answering)
  tab = if save == :starting_over {
    open_results(two_wholes_read())
  } else {
    open_wholes(two_wholes_read())
  }

  if save == :starting_over { tab.click("Start over") }
  if save is :asking | :spoiling { tab.press("enter") }
  if save == :answering { _ = watch_whole(tab) }
  elsewhere = with_wholes(two_wholes_read(), [1, 2, 3, 4])
  play_elsewhere(tab, elsewhere)
  match save {
    :checking_in | :starting_over => tab.click("Forget them")
    :pressing_on => tab.click("Light the sign")
    :asking => wait(3s)
    :spoiling => {
      tab.set_frame_rate(5)
      wait(4s)
    }
    :answering => give(tab, "B")
  }

  expect saved_run(tab) == elsewhere and tab.count(css(".results")) == 1
}

test "a tab that missed a fresh start reads no whole sign into the new run" {
  tab = open_wholes(two_wholes_read())
  is_flashing = each(false, true)
  if is_flashing { tab.press("enter") }
  play_elsewhere(tab, Run(2))
  if is_flashing { wait(3s) } else { tab.press("enter") }
  expect saved_run(tab) == Run(2) and tab.is_visible("Check in")
}

// The saved run: keeping it, opening an older page's, and refusing one that's damaged.
import json
import random
import test_tabs { css, open_tab }
import ./examples {
  fading_answers, finished_run, glimpse, right_answers, trial, two_wholes_read, whole_trial,
  with_wholes,
}
import ./player {
  LargeWindow, check_in, counts, give, open_saved, open_text, open_wholes, read_wholes, saved_run,
  watch, whole_counts,
}
import ./run { Run, WholeSigns }
import ./viewport { Viewport }

with test_tabs, Viewport = LargeWindow {}

test "a run outlasts a break and a reload" {
  tab = check_in()
  give(tab, watch(tab).asked())
  tab.click("Take a break")
  tab.reload()
  expect tab.is_visible("Welcome back. You've read 1 of 24 signs.")
  tab.click("Carry on")
  expect tab.is_visible("1 of 24 read")
}

test "a run goes on when nothing can be saved" {
  tab = check_in()
  tab.set_storage_full(true)
  for _ in 0..2 { give(tab, watch(tab).asked()) }
  expect tab.is_visible("2 of 24 read")
}

// Every field is written out here, so that a change to the saved form can't go unnoticed.
test "a run is saved in the form that it always has been" {
  seen = `{"sign":{"letters":["b","c","d","f","g","h","j","k","l","m","n","p"]},"delay":"instant",`
    + `"timing":{"least_flash_ms":90,"most_flash_ms":100,"gap_ms":50}}`
  (filled, blank) = (`{"slots":["b","c","d","f"]}`, `{"slots":[null,null,null,null]}`)
  var run = with_wholes(finished_run(right_answers), [4])
  run.leave_out_whole()
  run.extend()
  question = trial(:instant, :top, "").question
  expect run.ask(question) and run.interrupt() and run.ask(question)

  saved = json.encode(run)
  expect saved.starts_with(
    `{"rounds":2,"trials":[{"question":{"glimpse":` + seen + `,"row":"top"},"answer":` + filled
  )
  expect saved.ends_with(
    `],"waiting":{"glimpse":`
      + seen
      + `,"row":"top"},"left_out":1,"was_interrupted":true,`
      + `"extended_from":{"rounds":1,"left_out":0},"wholes":{"trials":[{"glimpse":`
      + seen
      + `,"answers":[`
      + "{filled},{blank},{blank}"
      + `]}],"left_out":1}}`
  )
  expect json.try_decode<Run>(saved) == run
}

test "a run that was saved without a record of being finished still opens" {
  tab = open_saved(Run(1))
  trials = json.encode(finished_run(right_answers).trials)
  for (rounds, buttons) in [(2, "Carry on, Start over"), (1, "See your results, Start over")] {
    tab.store(:local, "run", `{"rounds":` + "{rounds}" + `,"trials":` + trials + `,"left_out":1}`)
    tab.reload()
    expect tab.texts(css("button")).join(", ") == buttons
  }

  tab.click("See your results")
  tab.click("Sharpen it with 12 more signs")
  tab.click("Take a break")
  tab.click("See your results")
  expect tab.count(css(".covers")) == 1 and tab.has_text(css(".left-out"), ": 1 sign ")
}

test "a run that was saved before there were whole signs opens with the offer, once it's finished" {
  tab = open_saved(Run(1))
  trials = json.encode(finished_run(right_answers).trials)
  tab.store(:local, "run", `{"rounds":2,"left_out":0,"trials":` + trials + "}")
  tab.reload()
  expect tab.is_visible("Carry on") and not tab.screen().contains("whole sign")
  tab.store(:local, "run", `{"rounds":1,"left_out":0,"trials":` + trials + "}")
  tab.reload()
  tab.click("See your results")
  expect tab.is_visible("You had 12.0 letters as the sign went dark, and 12.0 a second later.")
  expect tab.is_visible("Try the whole sign") and tab.count(css(".comparison")) == 0
}

test "a saved run that holds a mistimed trial isn't believed" {
  tab = check_in()
  give(tab, watch(tab).asked())
  saved = tab.stored(:local, "run") else ""
  expect saved.contains(`"most_flash_ms":100`)
  tab.store(:local, "run", saved.replace(`"most_flash_ms":100`, `"most_flash_ms":400`))
  tab.reload()
  expect tab.is_visible("Check in")
}

test "a saved run that asks one row too often isn't believed" {
  tab = check_in()
  one = json.encode(trial(:short, :top, "B"))
  for (trials, is_believed) in [("{one},{one}", true), ("{one},{one},{one}", false)] {
    tab.store(:local, "run", `{"rounds":2,"left_out":0,"trials":[` + trials + "]}")
    tab.reload()
    expect tab.is_visible("Carry on") == is_believed
  }
}

test "a saved run isn't believed if it says that it was finished at signs that aren't balanced" {
  var run = finished_run(right_answers)
  run.extend()
  tab = open_saved(run)
  expect tab.is_visible("See your results")
  tab.store(:local, "run", json.encode(run).replace(`"row":"middle"`, `"row":"top"`))
  tab.reload()
  expect tab.is_visible("Check in")
}

test "saved whole signs aren't believed if there are seven, or one was mistimed" {
  one = json.encode(whole_trial(4))
  five = "{one},".repeat(5)
  var late = whole_trial(4)
  late.glimpse = glimpse(:short)
  for (last, is_believed) in [
    (one[..], true),
    ("{one},{one}", false),
    (one.replace(`"most_flash_ms":100`, `"most_flash_ms":200`), false),
    (json.encode(late), false),
  ] {
    saved = `{"trials":[` + five + last + "]}"
    expect (json.try_decode<WholeSigns>(saved) is not none) == is_believed
  }
}

test "a saved run isn't believed if a question of each kind is waiting" {
  var run = finished_run(right_answers)
  run.extend()
  expect run.ask(trial(:long, :top, "").question)
  for (waiting, is_believed) in [("null", true), (json.encode(glimpse(:instant))[..], false)] {
    saved = json.encode(run).cut_text(`"wholes":`).0 + `"wholes":{"waiting":` + waiting + "}}"
    expect (json.try_decode<Run>(saved) is not none) == is_believed
  }
}

const unreadable_notice = "Your saved run couldn't be read. Checking in will replace it."

test "a saved run that's cut short or refused is spoken of, and kept until checking in" {
  good = json.encode(finished_run(fading_answers))
  damaged = each(
    good.first_bytes(good.size / 2),
    good.replace(`"most_flash_ms":100`, `"most_flash_ms":200`),
  )
  tab = open_text(damaged)
  for _ in 0..2 {
    expect tab.texts(css(".unreadable, button")) == [unreadable_notice, "Check in"]
    expect tab.stored(:local, "run") == damaged
    tab.reload()
  }

  // The shortest stay is the run that the page falls back on, and it has to be saved all the same.
  tab.click(each("Pit stop", "One night"))
  tab.click("Check in")
  tab.click("Take a break")
  for _ in 0..2 {
    expect tab.texts(css(".unreadable, button")) == ["Check in"]
    tab.reload()
  }
}

test "a run goes on when it can't be saved in place of an unreadable one" {
  tab = open_text("\{")
  tab.set_storage_full(true)
  tab.set_frame_rate(20)
  (stay, signs) = each(("Pit stop", 12), ("One night", 24))
  for button in [stay, "Check in", "Skip warm-up"] { tab.click(button) }
  give(tab, watch(tab).asked())
  expect tab.is_visible("1 of {signs} read") and tab.stored(:local, "run") == "\{"
  tab.set_storage_full(false)
  give(tab, watch(tab).asked())
  expect saved_run(tab).trials.size == 2
}

test "neither a newcomer nor someone who has started over hears of an unreadable run" {
  tab = if each(false, true) { open_tab("/") } else { open_saved(finished_run(fading_answers)) }
  if tab.is_visible("Start over") {
    tab.click("Start over")
    tab.click("Forget them")
  }

  for _ in 0..2 {
    expect tab.texts(css(".unreadable, button")) == ["Check in"]
    tab.reload()
  }
}

// A cut leaves text that isn't JSON, and each other change leaves a run that's refused.
fn damage(saved: Str, edit rng: random.Rng) -> Text {
  match rng.below(5) {
    0 => ""
    1 => saved.first_bytes(rng.below(saved.size))
    2 => saved.replace(`"most_flash_ms":100`, `"most_flash_ms":200`)
    3 => saved.replace(`"row":"middle"`, `"row":"top"`)
    else => saved.replace(`"rounds"`, `"laps"`)
  }
}

// The tab opens before the damage or after it, and may hold a run of any length with no signs yet.
test "a page that has no signs says that the saved run is damaged before it replaces it" (
  seed: u32,
) {
  var rng = random.new(seed)
  stays = [("Pit stop", 1), ("One night", 2), ("Long weekend", 4)]
  tab = if rng.chance(0.5) { open_tab("/") } else { open_saved(Run(stays[rng.below(3)].1)) }
  damaged = damage(json.encode(two_wholes_read()), edit rng)
  is_heard = rng.chance(0.5)
  tab.store(:local, "run", damaged, is_heard: is_heard)
  if rng.chance(0.3) { tab.reload() } else if not is_heard { tab.click("Check in") }
  expect tab.is_visible(unreadable_notice)
  expect tab.stored(:local, "run") == damaged

  (stay, rounds) = stays[rng.below(3)]
  tab.click(stay)
  tab.click("Check in")
  expect tab.is_visible("Warm-up 1 of 3") and saved_run(tab) == Run(rounds)
}

test "a page that still has the run loses none of it when the saved text is damaged" {
  var rng = random.new(each(0..5))
  tab = open_wholes(two_wholes_read())
  tab.store(
    :local,
    "run",
    damage(json.encode(two_wholes_read()), edit rng),
    is_heard: each(false, true),
  )
  read_wholes(tab, [3])
  expect counts(tab) == (12, 0) and whole_counts(tab) == (3, 0)
}

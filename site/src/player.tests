// A player for page tests, who knows only what the page shows.
import json
import test_tabs { BrowserTab, becomes_true, css, open_blank_tab, open_tab, wait }
import ./run { Run }
import ./sign { Row }
import ./viewport { Viewport }

// A window that the whole sign fits in. Without this, a test that lights a sign has to run in
// Chromium, which takes a hundred times as long.
pub data LargeWindow {}

pub LargeWindow is Viewport {
  fn shows_rows(self) -> Bool { true }
  fn bring_rows_into_view(self) {}
}

// The letters that flashed, in reading order, and the row that the arrow then pointed to.
pub data Sighting { letters: Text, row: Row, flash_ms: Int, delay_ms: Int }

pub fn Sighting.asked(self) -> Text { @letters[Int(@row) * 4..Int(@row) * 4 + 4] }

// The row that's this many below the one that was asked for, going round from the bottom to the
// top.
pub fn Sighting.below(self, rows: Int) -> Text {
  Sighting { ..self, row: Row.all[(Int(@row) + rows) % 3] }.asked()
}

// Opens the page and starts a run without its warm-up. At 20 frames a second, every time is a whole
// number of frames.
pub fn check_in() -> BrowserTab {
  tab = open_tab("/")
  tab.set_frame_rate(20)
  tab.click("Check in")
  tab.click("Skip warm-up")
  tab
}

// Opens the page in a browser that has this text saved as its run.
pub fn open_text(saved: Str) -> BrowserTab {
  tab = open_blank_tab()
  tab.store(:local, "run", saved)
  tab.visit("/")
  tab
}

pub fn open_saved(run: Run) -> BrowserTab { open_text(json.encode(run)) }

pub fn open_results(run: Run) -> BrowserTab {
  tab = open_saved(run)
  tab.click("See your results")
  tab
}

// Opens a run's results, and takes up the offer of whole signs.
pub fn open_wholes(run: Run) -> BrowserTab {
  tab = open_results(run)
  tab.set_frame_rate(20)
  tab.click(css(".offer button"))
  tab
}

// A tab that's frozen, or in the back/forward cache, misses what another saves.
pub fn play_elsewhere(tab: BrowserTab, run: Run) {
  tab.store(:local, "run", json.encode(run), is_heard: false)
}

pub fn saved_run(tab: BrowserTab) -> Run {
  json.try_decode<Run>(tab.stored(:local, "run") else "") else panic("no run is saved")
}

// How many one-row signs the saved run has as read, and how many as left out.
pub fn counts(tab: BrowserTab) -> (Int, Int) {
  (saved_run(tab).trials.size, saved_run(tab).left_out)
}

pub fn whole_counts(tab: BrowserTab) -> (Int, Int) {
  (saved_run(tab).wholes.trials.size, saved_run(tab).wholes.left_out)
}

pub fn is_lit(tab: BrowserTab) -> Bool { tab.count(css(".flash")) == 1 }
pub fn has_arrow(tab: BrowserTab) -> Bool { tab.count(css(".arrow")) == 1 }

// Returns the letters in the first few sockets of a group.
pub fn letters_in(tab: BrowserTab, group: Str, count: Int) -> Text {
  var letters = ""
  for socket in 1..=count {
    letter = css("{group} > g:nth-of-type({socket}) .letter")
    letters.add(
      if tab.count(letter) == 0 { "-" } else { tab.attribute(letter, "data-letter") else "?" }
    )
  }

  letters.upper_ascii()
}

// Returns how many milliseconds pass before the condition holds, to the nearest frame.
fn time_until(condition: fn() -> Bool) -> Int {
  var ms = 0
  while not condition() {
    expect ms < 3000
    wait(50ms)
    ms += 50
  }

  ms
}

// Asks for the next sign, and watches until an arrow shows. Returns its letters, and the
// milliseconds of its flash and of its delay.
fn watch_flash(tab: BrowserTab) -> (Text, Int, Int) {
  tab.press("enter")
  _ = time_until(() => is_lit(tab))
  letters = letters_in(tab, ".flash", 12)
  flash_ms = time_until(() => not is_lit(tab))
  (letters, flash_ms, time_until(() => tab.count(css(".arrow")) > 0))
}

pub fn watch(tab: BrowserTab) -> Sighting {
  (letters, flash_ms, delay_ms) = watch_flash(tab)
  row = Row.from_name(tab.attribute(css(".arrow"), "data-row") else "") else panic("no such row")
  Sighting { letters, row, flash_ms, delay_ms }
}

// Returns the letters of the next whole sign.
pub fn watch_whole(tab: BrowserTab) -> Text {
  (letters, flash_ms, delay_ms) = watch_flash(tab)
  expect (flash_ms, delay_ms) == (100, 50) and tab.count(css(".arrow")) == 3
  letters
}

// Reads a whole sign for each score, by typing that many of its letters.
pub fn read_wholes(tab: BrowserTab, scores: [Int]) {
  for score in scores {
    give(tab, watch_whole(tab).first_bytes(score) + "-")
    expect tab.is_visible("{score} of 12 in place")
  }
}

// Asks for the next sign, and slows the screen while it's lit. No arrow may come.
pub fn flash_too_long(tab: BrowserTab) {
  tab.press("enter")
  expect becomes_true(2s, () => is_lit(tab))
  tab.set_frame_rate(5)
  always(() => tab.count(css(".arrow, .keypad")) == 0, () => wait(3s))
  expect tab.has_text(css(".message"), "The flash ran to")
  tab.set_frame_rate(20)
}

// Types a row, in which a dash is a gap.
pub fn type_row(tab: BrowserTab, row: Str) {
  for key in row.lower_ascii().chars {
    tab.press(if key == '-' { "space" } else { "{key}" })
  }
}

pub fn give(tab: BrowserTab, row: Str) {
  type_row(tab, row)
  tab.press("enter")
}

pub fn see_nothing(tab: BrowserTab, signs: Int) {
  tab.set_frame_rate(20)
  for _ in 0..signs {
    _ = watch(tab)
    wait(1s)
    tab.click("I saw nothing")
  }
}

// Windows that are too small for the sign and the keypad at once. These tests run in Chromium.
import test_tabs { BrowserTab, css, open_tab, role, wait }
import ./examples { finished_run, right_answers, run_up_to }
import ./player { check_in, is_lit, letters_in, open_saved, open_wholes, saved_run }

with test_tabs

fn shrink(tab: BrowserTab, width: Int, height: Int) {
  tab.resize(width, height)

  // Each step here runs extra frames, which would mistime the flash at 20 a second.
  tab.set_frame_rate(60)
}

// Scrolls only as far as it takes to reach a button, and presses it.
fn reach(tab: BrowserTab, label: Str, height: Int) {
  box = tab.bounding_box(role(:button, label))
  below = (box.y + box.height - F64(height)).ceil()
  if below > 0.0 { tab.scroll_by(css(".stage"), 0.0, below) }
  tab.click(role(:button, label))
}

fn wait_for_flash(tab: BrowserTab) {
  for _ in 0..30 {
    if not is_lit(tab) { wait(50ms) }
  }

  expect is_lit(tab)
}

// Returns the letters of the sign that's about to flash.
fn see_in_full(tab: BrowserTab, height: Int) -> Text {
  wait_for_flash(tab)
  boxes = tab.bounding_boxes(css(".flash .letter, .unlit"))
  expect boxes.size == 15 and boxes.all(box => box.y >= 0.0 and box.y + box.height <= F64(height))
  letters_in(tab, ".flash", 12)
}

// slow/small_windows.mjs plays whole runs in this way.
test "each sign flashes in full view, after scrolling down to check the one before" {
  set_time_limit(120s)
  (width, height) = each((360, 330), (320, 256), (427, 240), (512, 288))
  tab = check_in()
  shrink(tab, width, height)
  for button in ["Light the sign", "Next sign"] {
    reach(tab, button, height)
    letters = see_in_full(tab, height)
    wait(2s)
    row = ["top", "middle", "bottom"].find(tab.attribute(css(".arrow"), "data-row") else "")
      else panic("no such row")
    for letter in letters[4 * row..4 * row + 4].chars { reach(tab, "{letter}", height) }
    reach(tab, "Check", height)
    expect tab.is_visible("4 of 4 in place")
  }

  expect tab.is_visible("2 of 24 read") and saved_run(tab).left_out == 0
}

fn scroll_away_while_lit(tab: BrowserTab) {
  shrink(tab, 360, 330)
  tab.press("enter")
  wait_for_flash(tab)
  tab.scroll_by(css(".stage"), 0.0, 130.0)
  wait(2s)
  expect tab.texts(css(".message > *")) == [
    "That one doesn't count",
    "Part of the sign was off the screen. A fresh sign will take its place.",
  ]
}

test "a sign whose top row is scrolled away while it's lit is left out, and replaced in full view" {
  set_time_limit(120s)
  tab = open_saved(run_up_to(5, 5))
  tab.click("Carry on")
  scroll_away_while_lit(tab)
  expect tab.is_visible("5 of 12 read")
  reach(tab, "Light a fresh sign", 330)
  _ = see_in_full(tab, 330)
  wait(2s)
  reach(tab, "I saw nothing", 330)
  expect tab.is_visible("6 of 12 read")
  expect (saved_run(tab).left_out, saved_run(tab).wholes.left_out) == (1, 0)
}

test "a whole sign that's scrolled away adds to the whole signs' count alone" {
  set_time_limit(120s)
  tab = open_wholes(finished_run(right_answers))
  scroll_away_while_lit(tab)
  expect tab.is_visible("0 of 6 whole signs read")
  expect (saved_run(tab).left_out, saved_run(tab).wholes.left_out) == (0, 1)
}

test "a warm-up sign that's scrolled away is replaced, and isn't counted" {
  set_time_limit(120s)
  tab = open_tab("/")
  tab.click("Check in")
  scroll_away_while_lit(tab)
  expect tab.is_visible("Warm-up 1 of 3") and saved_run(tab).left_out == 0
  reach(tab, "Light a fresh sign", 330)
  _ = see_in_full(tab, 330)
}

test "lighting a sign that's already in view doesn't scroll the page" {
  set_time_limit(120s)
  tab = check_in()
  shrink(tab, 360, 400)
  tab.scroll_by(css(".stage"), 0.0, 60.0)
  before = tab.bounding_box(css(".face"))
  tab.click("Light the sign")
  _ = see_in_full(tab, 400)
  expect tab.bounding_box(css(".face")) == before
}

fn is_scrolled_by_down(tab: BrowserTab) -> Bool {
  shrink(tab, 360, 330)
  before = tab.bounding_box(css(".face"))
  tab.press("down")
  wait(1s)
  tab.bounding_box(css(".face")) != before
}

test "Down scrolls the page in the warm-up and when one row is asked for" {
  set_time_limit(120s)
  tab = open_tab("/")
  tab.click("Check in")
  if each(false, true) { tab.click("Skip warm-up") }
  expect is_scrolled_by_down(tab)
}

test "Down doesn't scroll the page during whole signs, where it moves the cursor" {
  set_time_limit(120s)
  expect not is_scrolled_by_down(open_wholes(finished_run(right_answers)))
}

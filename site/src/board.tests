// Reading whole signs.
import test_tabs { BrowserTab, css, role, wait }
import ./examples { answers, finished_run, right_answers }
import ./player {
  LargeWindow, give, letters_in, open_results, open_wholes, read_wholes, saved_run, type_row,
  watch_whole,
}
import ./viewport { Viewport }

with test_tabs, Viewport = LargeWindow {}

test "the results offer six whole signs, once, and say beforehand how they're answered" {
  set_time_limit(120s)
  tab = open_results(finished_run(right_answers))
  tab.set_frame_rate(20)
  tab.click("Try the whole sign")
  expect tab.has_text(css(".message"), "All three rows will be asked for.")
  expect tab.has_text(css(".message"), "with the arrow keys, or by tapping a place")
  expect tab.count(css(".lamps.few i")) == 6
  for done, score in [4, 0, 12, 5, 9, 1] {
    expect tab.is_visible("{done} of 6 whole signs read") and tab.count(css(".lamps .lit")) == done
    read_wholes(tab, [score])
  }

  wholes = saved_run(tab).wholes.trials
  expect wholes.map(read => read.points()) == [4, 0, 12, 5, 9, 1]
  expect Set.of(wholes.map(read => read.glimpse.sign)).size == 6
  tab.click("See your results")
  expect tab.count(css(".results")) == 1 and tab.count(css(".offer")) == 0
}

// Signs are dealt at random, so this gives the letters that stand where these do in the plain sign,
// BCDF GHJK LMNP. A Z stands for a consonant that isn't in the sign.
fn as_dealt(dealt: Str, plain: Str) -> Text {
  spare = "ZXWVTSRQPNMLK".bytes.first_where(letter => not dealt.has(letter))
    else panic("a sign has only twelve")
  var letters = ""
  for letter in plain.bytes {
    letters.push_char(Char(match "BCDFGHJKLMNP".find(letter) {
      some(place) => dealt[place]
      none => if letter == 'Z' { spare } else { letter }
    }))
  }

  letters
}

fn expect_four_in_place(tab: BrowserTab, dealt: Str) {
  expect tab.is_visible("4 of 12 in place")
  expect tab.texts(css(".marks small")).chunks(4).map(row => row.join(", ")) == [
    "right, right, blank, right",
    "wrong row, wrong spot, blank, blank",
    "blank, blank, right, wrong",
  ]
  expect tab.texts(css(".marks b")).join("").replace("–", "-") == as_dealt(dealt, "BC-FLJ----NZ")
  expect tab.count(css(".revealed.asked .letter")) == 12
    and tab.count(css(".revealed .gas-green")) == 4
  expect saved_run(tab).wholes.trials[0].answers == answers(as_dealt(dealt, "BC-F LJ-- --NZ"))
}

test "each letter of a whole sign is marked as if its row had been asked for" {
  tab = open_wholes(finished_run(right_answers))
  dealt = watch_whole(tab)
  tab.press("enter")
  expect letters_in(tab, ".typed", 12) == "------------"
  type_row(tab, as_dealt(dealt, "BC-FLJ"))
  tab.press("down")
  type_row(tab, as_dealt(dealt, "NZX"))
  expect letters_in(tab, ".typed", 12) == as_dealt(dealt, "BC-FLJ----NZ")
  tab.press("enter")
  expect_four_in_place(tab, dealt)
}

test "Backspace takes back a correction at the end of a row, and leaves the next row alone" {
  tab = open_wholes(finished_run(right_answers))
  _ = watch_whole(tab)
  type_row(tab, "BCDFGHJK")
  for key in ["up", "left", "x", "backspace"] { tab.press(key) }
  expect letters_in(tab, ".typed", 12) == "BCD-GHJK----"
  expect tab.count(css(".typed > g:nth-of-type(4) .current")) == 1
}

test "a whole sign's answer can be tapped in on a narrow phone, and all twelve marks can be read" {
  set_time_limit(120s)
  tab = open_wholes(finished_run(right_answers))
  tab.resize(320, 640)
  dealt = watch_whole(tab)
  wait(1s)
  expect tab.bounding_boxes(css(".place")).all(box => box.width >= 44.0 and box.height >= 44.0)
  for (place, letters) in [(10, "NZ"), (3, "FLJ"), (0, "BC")] {
    tab.click(css(".typed > g:nth-of-type({place + 1}) .place"))
    expect tab.count(css(".typed > g:nth-of-type({place + 1}) .current")) == 1
    for letter in as_dealt(dealt, letters).chars { tab.click(role(:button, "{letter}")) }
  }

  tab.click("Check")
  expect_four_in_place(tab, dealt)
  expect not tab.overflows_horizontally(css("html, .marks li"))
  expect tab.bounding_boxes(css(".marks li"))
    .all(box => box.x >= 0.0 and box.x + box.width <= 320.0)
}

test "the sign stays put through a whole sign, and its marks and the next button fit on the screen" {
  set_time_limit(120s)
  (width, height) = each((1280, 720), (320, 640), (740, 360))
  tab = open_wholes(finished_run(right_answers))
  tab.resize(width, height)
  before = tab.bounding_box(css(".face"))
  give(tab, watch_whole(tab))
  expect tab.bounding_box(css(".face")) == before
  for box in tab.bounding_boxes(css("header > *, .marks li, .panel > *")) {
    expect box.y + box.height <= F64(height)
      and box.x + box.width <= F64(width)
      and not box.overlaps(before)
  }
}

test "nothing that someone does at random during a whole sign breaks the page" {
  set_time_limit(120s)
  tab = open_wholes(finished_run(right_answers))
  _ = watch_whole(tab)
  wait(1s)
  tab.run_random_steps(30)
}

import test_tabs { becomes_true, css, role, wait }
import ./balance { max_rounds }
import ./examples { finished_run }
import ./player { LargeWindow, check_in, give, is_lit, letters_in, open_saved, type_row, watch }
import ./viewport { Viewport }

with test_tabs, Viewport = LargeWindow {}

test "a letter scores only in its own position" {
  tab = check_in()
  seen = watch(tab)
  row = seen.asked()
  (first, second) = (row[0..1], row[1..2])
  type_row(tab, "{first}-{second}A")
  expect letters_in(tab, ".typed", 4) == "{first}-{second}A"
  wait(1s)
  tab.click("Check")
  expect tab.is_visible("1 of 4 in place")
  expect tab.texts(css(".marks li"))
    == ["{first} right", "– blank", "{second} wrong spot", "A wrong"]
  expect letters_in(tab, ".revealed.asked", 4) == row
  expect tab.count(css(".revealed .gas-green")) == 1
}

test "another row's letters score nothing, and are marked as the wrong row" {
  tab = check_in()
  give(tab, watch(tab).below(each(1, 2)))
  expect tab.is_visible("0 of 4 in place")
  expect tab.texts(css(".marks small")) == ["wrong row", "wrong row", "wrong row", "wrong row"]
}

test "four different marks can be read on a narrow phone" {
  tab = check_in()
  tab.resize(320, 640)
  seen = watch(tab)
  give(tab, "{seen.asked()[0..1]}{seen.below(2)[1..2]}{seen.asked()[1..2]}{seen.below(1)[0..1]}")
  expect tab.is_visible("1 of 4 in place")
  expect tab.texts(css(".marks small")) == ["right", "wrong row", "wrong spot", "wrong"]
  expect not tab.overflows_horizontally(css("html, .marks li"))
  expect tab.bounding_boxes(css(".marks li"))
    .all(box => box.x >= 0.0 and box.x + box.width <= 320.0)
}

test "each letter flashes in its own socket" {
  tab = check_in()
  tab.press("enter")
  expect becomes_true(2s, () => is_lit(tab))
  for place in 0..12 {
    socket = tab.attribute(css(".flash > g:nth-of-type({place + 1})"), "transform") else ""
    expect socket.starts_with("translate({170 + place % 4 * 100} {265 + place / 4 * 120})")
  }
}

test "keys that come early or twice neither answer nor skip a sign" {
  tab = check_in()
  tab.press("enter")
  give(tab, "B-")
  wait(3s)
  tab.press("enter")
  expect letters_in(tab, ".typed", 4) == "----"

  type_row(tab, "A")
  tab.key_down("enter")
  tab.key_repeat("enter")
  tab.key_up("enter")
  expect tab.is_visible("0 of 4 in place") and tab.is_visible("1 of 24 read")
}

test "Space lights a sign, shortcuts type nothing, and a hyphen or a question mark is a gap" {
  tab = check_in()
  tab.press("space")
  expect becomes_true(2s, () => is_lit(tab))
  wait(2s)
  for key in ["ctrl+m", "alt+m", "meta+m"] { tab.press(key) }
  expect letters_in(tab, ".typed", 4) == "----"
  for key in ["b", "-", "7", "?", "f"] { tab.press(key) }
  expect letters_in(tab, ".typed", 4) == "B--F"
}

test "the keys still work after a button is clicked" {
  tab = check_in()
  tab.click("Light the sign")
  wait(3s)
  type_row(tab, "-B")
  expect letters_in(tab, ".typed", 4) == "-B--"
}

test "the keypad types, leaves gaps and erases, and Enter then checks the row" {
  tab = check_in()
  row = watch(tab).asked()
  expect not tab.is_visible(css(".keypad"))
  wait(1s)
  for key in ["Gap", row[1..2], "X", "Erase", row[2..3]] { tab.click(role(:button, key)) }
  expect letters_in(tab, ".typed", 4) == "-{row[1..3]}-"
  tab.press("enter")
  expect tab.is_visible("2 of 4 in place")
}

test "Backspace and the keypad's Erase both take back a correction" {
  tab = check_in()
  _ = watch(tab)
  wait(1s)
  type_row(tab, "BCDF")
  for _ in 0..3 { tab.press("left") }
  type_row(tab, each("X", "-"))
  if each(false, true) { tab.click("Erase") } else { tab.press("backspace") }
  expect letters_in(tab, ".typed", 4) == "B-DF"
  type_row(tab, "C")
  expect letters_in(tab, ".typed", 4) == "BCDF"
}

test "the sign stays put through a trial, and the keypad fits on the screen" {
  set_time_limit(120s)
  (width, height) = each((1280, 720), (360, 640), (740, 360))
  tab = check_in()
  tab.resize(width, height)
  before = tab.bounding_box(css(".face"))
  _ = watch(tab)
  wait(1s)
  expect tab.bounding_box(css(".face")) == before
  keypad = tab.bounding_box(css(".keypad"))
  expect keypad.y + keypad.height <= F64(height) and not keypad.overlaps(before)
  expect not tab.overflows_horizontally(css("html"))
}

test "the arrow lights up beside the row that it asks for" {
  tab = check_in()
  for _ in 0..4 {
    seen = watch(tab)
    y = [265, 385, 505][Int(seen.row)]
    expect (tab.attribute(css(".arrow .core"), "d") else "").starts_with("M66 {y - 22}l")
    socket = tab.attribute(css(".typed > g:first-child"), "transform") else ""
    expect socket.starts_with("translate(170 {y})")
    expect tab.has_text(css(".message"), "Type the {seen.row.name} row.")
    give(tab, "-")
  }
}

test "the header stays clear of the sign, however long the run has grown" {
  set_time_limit(120s)
  var run = finished_run(List.filled((max_rounds - 1) * 12, ""))
  run.extend()
  tab = open_saved(run)
  tab.click("Carry on")
  for (width, height) in [(1280, 720), (360, 640), (740, 360)] {
    tab.resize(width, height)
    sign = tab.bounding_box(css(".sign"))
    expect not tab.bounding_boxes(css("header > *")).any(part => part.overlaps(sign))
  }

  expect tab.count(css(".lamps i:not(.lit)")) == 12
}

import test_tabs { BrowserTab, becomes_true, css, role, wait }
import ./examples { finished_run, owing_only }
import ./player {
  LargeWindow, check_in, flash_too_long, give, has_arrow, is_lit, letters_in, open_saved, saved_run,
  type_row, watch,
}
import ./run { Run, max_rounds }
import ./sign { Row }
import ./viewport { Viewport }

with test_tabs, Viewport = LargeWindow {}

test "a run flashes for 100 ms, and points to every row twice at every delay" {
  set_time_limit(120s)
  tab = check_in()
  expect tab.count(css(".lamps:not(.few) i")) == 24
  var tally = Map<(Int, Row), Int>(), signs = Set<Text>()
  for done in 0..24 {
    expect tab.is_visible("{done} of 24 read") and tab.count(css(".lamps .lit")) == done
    seen = watch(tab)
    expect seen.flash_ms == 100
    signs.add(seen.letters)
    tally.get_or_insert((seen.delay_ms, seen.row), 0) += 1
    give(tab, seen.asked())
    expect tab.is_visible("4 of 4 in place")
  }

  for ms in [50, 200, 500, 1000] {
    for row in Row.all { expect tally.get((ms, row)) == 2 }
  }

  expect signs.size == 24
  expect tab.is_visible("See your results")
}

test "a letter scores only in its own position" {
  tab = check_in()
  seen = watch(tab)
  row = seen.asked()
  (first, second) = (row[0..1], row[1..2])
  type_row(tab, "{first}-{second}A")
  expect letters_in(tab, ".typed", 4) == "{first}-{second}A"
  wait(1s)
  tab.click("Check")
  expect tab.is_visible("1 of 4 in place")
  expect tab.texts(css(".marks li"))
    == ["{first} right", "– blank", "{second} wrong spot", "A wrong"]
  expect letters_in(tab, ".revealed.asked", 4) == row
  expect tab.count(css(".revealed .gas-green")) == 1
}

test "another row's letters score nothing, and are marked as the wrong row" {
  tab = check_in()
  give(tab, watch(tab).below(each(1, 2)))
  expect tab.is_visible("0 of 4 in place")
  expect tab.texts(css(".marks small")) == ["wrong row", "wrong row", "wrong row", "wrong row"]
}

test "four different marks can be read on a narrow phone" {
  tab = check_in()
  tab.resize(320, 640)
  seen = watch(tab)
  give(tab, "{seen.asked()[0..1]}{seen.below(2)[1..2]}{seen.asked()[1..2]}{seen.below(1)[0..1]}")
  expect tab.is_visible("1 of 4 in place")
  expect tab.texts(css(".marks small")) == ["right", "wrong row", "wrong spot", "wrong"]
  expect not tab.overflows_horizontally(css("html, .marks li"))
  expect tab.bounding_boxes(css(".marks li"))
    .all(box => box.x >= 0.0 and box.x + box.width <= 320.0)
}

test "a flash that runs long gets no arrow, and is replaced" {
  tab = check_in()
  flash_too_long(tab)
  expect tab.is_visible("That one doesn't count")
  expect tab.is_visible("0 of 24 read") and saved_run(tab).left_out == 1
  give(tab, watch(tab).asked())
  expect tab.is_visible("1 of 24 read")
}

// Frames slow to one every 200 ms halfway through the flash. With one of these four leads, the
// frame that puts the letters out is still on time, and only the one after it is late.
test "a holdup just as the letters go out counts against the flash" {
  tab = check_in()
  wait(each(50ms, 100ms, 150ms, 200ms))
  tab.press("enter")
  while not is_lit(tab) { wait(50ms) }
  wait(50ms)
  tab.set_frame_rate(5)
  wait(3s)
  expect tab.has_text(css(".message"), "The flash ran to")
}

test "each letter flashes in its own socket" {
  tab = check_in()
  tab.press("enter")
  expect becomes_true(2s, () => is_lit(tab))
  for place in 0..12 {
    socket = tab.attribute(css(".flash > g:nth-of-type({place + 1})"), "transform") else ""
    expect socket.starts_with("translate({170 + place % 4 * 100} {265 + place / 4 * 120})")
  }
}

test "a screen that's too slow gets advice at the third try" {
  tab = check_in()
  tab.set_frame_rate(5)
  for tries in 1..=3 {
    tab.press("enter")
    wait(4s)
    expect tab.is_visible(css(".advice")) == (tries == 3)
  }
}

test "a hidden tab neither brings the advice nearer nor puts it off, and reading a sign does" {
  tab = check_in()
  for _ in 0..2 { flash_too_long(tab) }
  tab.press("enter")
  tab.hide()
  tab.show()
  expect tab.is_visible("That one doesn't count") and not tab.is_visible(css(".advice"))

  flash_too_long(tab)
  expect tab.has_text(css(".advice"), "This keeps happening.") and saved_run(tab).left_out == 4
  give(tab, watch(tab).asked())
  flash_too_long(tab)
  expect not tab.is_visible(css(".advice"))
}

data TinyWindow {}

TinyWindow is Viewport {
  fn shows_rows(self) -> Bool { false }
  fn bring_rows_into_view(self) {}
}

test "signs that can't be brought into view are counted as left out, and the screen's speed isn't blamed"
    with Viewport = TinyWindow {} {
  tab = check_in()
  for _ in 0..3 {
    tab.press("enter")
    always(() => not is_lit(tab) and not has_arrow(tab), () => wait(3s))
    expect tab.has_text(css(".message"), "Part of the sign was off the screen.")
  }

  expect not tab.is_visible(css(".advice"))
  expect tab.is_visible("0 of 24 read") and saved_run(tab).left_out == 3
}

test "common screens all keep good enough time" {
  tab = check_in()
  tab.set_frame_rate(each(30, 50, 60, 75, 144))
  for _ in 0..4 {
    tab.press("enter")
    wait(3s)
    tab.click("I saw nothing")
  }

  expect tab.is_visible("4 of 24 read")
}

test "a sign is replaced if the tab is hidden before its arrow" {
  tab = check_in()
  tab.press("enter")
  wait(300ms)
  tab.hide()
  wait(5s)
  tab.show()
  always(() => not is_lit(tab), () => wait(3s))
  expect tab.has_text(css(".message"), "The page went out of sight.")
}

test "so is one that's hidden while it's lit, or in the dark that follows" {
  tab = check_in()
  tab.set_frame_rate(60)
  tab.press("enter")
  while not is_lit(tab) { wait(10ms) }
  if each(false, true) {
    while is_lit(tab) { wait(10ms) }
  }

  tab.hide()
  tab.show()
  always(() => not has_arrow(tab), () => wait(3s))
  expect tab.has_text(css(".message"), "The page went out of sight.")
  expect saved_run(tab).left_out == 1
}

test "keys that come early or twice neither answer nor skip a sign" {
  tab = check_in()
  tab.press("enter")
  give(tab, "B-")
  wait(3s)
  tab.press("enter")
  expect letters_in(tab, ".typed", 4) == "----"

  type_row(tab, "A")
  tab.key_down("enter")
  tab.key_repeat("enter")
  tab.key_up("enter")
  expect tab.is_visible("0 of 4 in place") and tab.is_visible("1 of 24 read")
}

test "Space lights a sign, shortcuts type nothing, and a hyphen or a question mark is a gap" {
  tab = check_in()
  tab.press("space")
  expect becomes_true(2s, () => is_lit(tab))
  wait(2s)
  for key in ["ctrl+m", "alt+m", "meta+m"] { tab.press(key) }
  expect letters_in(tab, ".typed", 4) == "----"
  for key in ["b", "-", "7", "?", "f"] { tab.press(key) }
  expect letters_in(tab, ".typed", 4) == "B--F"
}

test "the keys still work after a button is clicked" {
  tab = check_in()
  tab.click("Light the sign")
  wait(3s)
  type_row(tab, "-B")
  expect letters_in(tab, ".typed", 4) == "-B--"
}

test "the keypad types, leaves gaps and erases, and Enter then checks the row" {
  tab = check_in()
  row = watch(tab).asked()
  expect not tab.is_visible(css(".keypad"))
  wait(1s)
  for key in ["Gap", row[1..2], "X", "Erase", row[2..3]] { tab.click(role(:button, key)) }
  expect letters_in(tab, ".typed", 4) == "-{row[1..3]}-"
  tab.press("enter")
  expect tab.is_visible("2 of 4 in place")
}

test "Backspace and the keypad's Erase both take back a correction" {
  tab = check_in()
  _ = watch(tab)
  wait(1s)
  type_row(tab, "BCDF")
  for _ in 0..3 { tab.press("left") }
  type_row(tab, each("X", "-"))
  if each(false, true) { tab.click("Erase") } else { tab.press("backspace") }
  expect letters_in(tab, ".typed", 4) == "B-DF"
  type_row(tab, "C")
  expect letters_in(tab, ".typed", 4) == "BCDF"
}

test "the sign stays put through a trial, and the keypad fits on the screen" {
  set_time_limit(120s)
  (width, height) = each((1280, 720), (360, 640), (740, 360))
  tab = check_in()
  tab.resize(width, height)
  before = tab.bounding_box(css(".face"))
  _ = watch(tab)
  wait(1s)
  expect tab.bounding_box(css(".face")) == before
  keypad = tab.bounding_box(css(".keypad"))
  expect keypad.y + keypad.height <= F64(height) and not keypad.overlaps(before)
  expect not tab.overflows_horizontally(css("html"))
}

// What someone could go by, if they watched the page closely or looked into its storage.
fn clues(tab: BrowserTab) -> (Text, Int, Text?) {
  (tab.screen(), tab.count(css("svg *")), tab.stored(:local, "run"))
}

test "from the cross until the arrow, nothing changes but the letters" {
  set_time_limit(120s)
  tab = check_in()
  for _ in 0..6 {
    tab.press("enter")
    before = clues(tab)
    expect not before.0.contains(" row")
    while not has_arrow(tab) {
      if is_lit(tab) {
        expect tab.count(css(".flash .gas-ice")) == 12 and tab.count(css(".letter")) == 12
      } else {
        expect clues(tab) == before and tab.count(css(".letter")) == 0
      }

      wait(50ms)
    }

    expect tab.screen().contains(" row")
    give(tab, "-")
  }
}

// Plays the last sign of a run that owes only this row, and returns all that shows before its
// arrow.
fn screens_before(last_row: Row) -> List<(Text, Int)> {
  tab = open_saved(owing_only(Run(1), :short, last_row))
  tab.set_frame_rate(20)
  var screens = List<(Text, Int)>()
  for button in ["Carry on", "Light the sign"] {
    screens.push((tab.screen(), tab.count(css("body *"))))
    tab.click(button)
  }

  while not has_arrow(tab) {
    shown = (tab.screen(), tab.count(css("body *")))
    if screens.last() != shown { screens.push(shown) }
    wait(50ms)
  }

  expect tab.attribute(css(".arrow"), "data-row") == last_row.name
  tab.close()
  screens
}

test "the page doesn't let on which row is still owed" {
  expect screens_before(each(Row.middle, Row.bottom)) == screens_before(:top)
}

test "the arrow lights up beside the row that it asks for" {
  tab = check_in()
  for _ in 0..4 {
    seen = watch(tab)
    y = [265, 385, 505][Int(seen.row)]
    expect (tab.attribute(css(".arrow .core"), "d") else "").starts_with("M66 {y - 22}l")
    socket = tab.attribute(css(".typed > g:first-child"), "transform") else ""
    expect socket.starts_with("translate(170 {y})")
    expect tab.has_text(css(".message"), "Type the {seen.row.name} row.")
    give(tab, "-")
  }
}

test "the header stays clear of the sign, however long the run has grown" {
  set_time_limit(120s)
  var run = finished_run(List.filled((max_rounds - 1) * 12, ""))
  run.extend()
  tab = open_saved(run)
  tab.click("Carry on")
  for (width, height) in [(1280, 720), (360, 640), (740, 360)] {
    tab.resize(width, height)
    sign = tab.bounding_box(css(".sign"))
    expect not tab.bounding_boxes(css("header > *")).any(part => part.overlaps(sign))
  }

  expect tab.count(css(".lamps i:not(.lit)")) == 12
}

// Flashing and timing a sign, leaving it out, and giving no hint of its row.
import test_tabs { BrowserTab, css, wait }
import ./examples { finished_run, owing_only, right_answers }
import ./player {
  LargeWindow, check_in, counts, flash_too_long, give, has_arrow, is_lit, open_saved, open_wholes,
  saved_run, watch, whole_counts,
}
import ./run { Run }
import ./sign { Row }
import ./viewport { Viewport }

with test_tabs, Viewport = LargeWindow {}

test "a run flashes for 100 ms, and points to every row twice at every delay" {
  set_time_limit(120s)
  tab = check_in()
  expect tab.count(css(".lamps:not(.few) i")) == 24
  var times_seen = Map<(Int, Row), Int>(), signs = Set<Text>()
  for done in 0..24 {
    expect tab.is_visible("{done} of 24 read") and tab.count(css(".lamps .lit")) == done
    seen = watch(tab)
    expect seen.flash_ms == 100
    signs.add(seen.letters)
    times_seen.get_or_insert((seen.delay_ms, seen.row), 0) += 1
    give(tab, seen.asked())
    expect tab.is_visible("4 of 4 in place")
  }

  for ms in [50, 200, 500, 1000] {
    for row in Row.all { expect times_seen.get((ms, row)) == 2 }
  }

  expect signs.size == 24
  expect tab.is_visible("See your results")
}

test "a flash that runs long gets no arrow, and is replaced" {
  tab = check_in()
  flash_too_long(tab)
  expect tab.is_visible("That one doesn't count")
  expect tab.is_visible("0 of 24 read") and saved_run(tab).left_out == 1
  give(tab, watch(tab).asked())
  expect tab.is_visible("1 of 24 read")
}

// Frames slow to one every 200 ms halfway through the flash. With one of these four leads, the
// frame that puts the letters out is still on time, and only the one after it is late.
test "a holdup just as the letters go out counts against the flash" {
  tab = check_in()
  wait(each(50ms, 100ms, 150ms, 200ms))
  tab.press("enter")
  while not is_lit(tab) { wait(50ms) }
  wait(50ms)
  tab.set_frame_rate(5)
  wait(3s)
  expect tab.has_text(css(".message"), "The flash ran to")
}

test "a screen that's too slow gets advice at the third try" {
  tab = check_in()
  tab.set_frame_rate(5)
  for tries in 1..=3 {
    tab.press("enter")
    wait(4s)
    expect tab.is_visible(css(".advice")) == (tries == 3)
  }
}

test "a hidden tab neither brings the advice nearer nor puts it off, and reading a sign does" {
  tab = check_in()
  for _ in 0..2 { flash_too_long(tab) }
  tab.press("enter")
  tab.hide()
  tab.show()
  expect tab.is_visible("That one doesn't count") and not tab.is_visible(css(".advice"))

  flash_too_long(tab)
  expect tab.has_text(css(".advice"), "This keeps happening.") and saved_run(tab).left_out == 4
  give(tab, watch(tab).asked())
  flash_too_long(tab)
  expect not tab.is_visible(css(".advice"))
}

data TinyWindow {}

TinyWindow is Viewport {
  fn shows_rows(self) -> Bool { false }
  fn bring_rows_into_view(self) {}
}

test "signs that can't be brought into view are counted as left out, and the screen's speed isn't blamed"
    with Viewport = TinyWindow {} {
  tab = check_in()
  for _ in 0..3 {
    tab.press("enter")
    always(() => not is_lit(tab) and not has_arrow(tab), () => wait(3s))
    expect tab.has_text(css(".message"), "Part of the sign was off the screen.")
  }

  expect not tab.is_visible(css(".advice"))
  expect tab.is_visible("0 of 24 read") and saved_run(tab).left_out == 3
}

test "common screens all keep good enough time" {
  tab = check_in()
  tab.set_frame_rate(each(30, 50, 60, 75, 144))
  for _ in 0..4 {
    tab.press("enter")
    wait(3s)
    tab.click("I saw nothing")
  }

  expect tab.is_visible("4 of 24 read")
}

test "a sign is replaced if the tab is hidden before its arrow" {
  tab = check_in()
  tab.press("enter")
  wait(300ms)
  tab.hide()
  wait(5s)
  tab.show()
  always(() => not is_lit(tab), () => wait(3s))
  expect tab.has_text(css(".message"), "The page went out of sight.")
}

test "a sign is replaced if the tab is hidden while it's lit, or in the dark that follows" {
  tab = check_in()
  tab.set_frame_rate(60)
  tab.press("enter")
  while not is_lit(tab) { wait(10ms) }
  if each(false, true) {
    while is_lit(tab) { wait(10ms) }
  }

  tab.hide()
  tab.show()
  always(() => not has_arrow(tab), () => wait(3s))
  expect tab.has_text(css(".message"), "The page went out of sight.")
  expect saved_run(tab).left_out == 1
}

test "a whole sign that's hidden before its arrows is left out with its own kind" {
  tab = open_wholes(finished_run(right_answers))
  tab.press("enter")
  tab.hide()
  tab.show()
  expect tab.has_text(css(".message"), "The page went out of sight.")
  expect counts(tab) == (12, 0) and whole_counts(tab) == (0, 1)
}

// What someone could go by, if they watched the page closely or looked into its storage.
fn clues(tab: BrowserTab) -> (Text, Int, Text?) {
  (tab.screen(), tab.count(css("svg *")), tab.stored(:local, "run"))
}

test "from the cross until the arrow, nothing changes but the letters" {
  set_time_limit(120s)
  tab = check_in()
  for _ in 0..6 {
    tab.press("enter")
    before = clues(tab)
    expect not before.0.contains(" row")
    while not has_arrow(tab) {
      if is_lit(tab) {
        expect tab.count(css(".flash .gas-ice")) == 12 and tab.count(css(".letter")) == 12
      } else {
        expect clues(tab) == before and tab.count(css(".letter")) == 0
      }

      wait(50ms)
    }

    expect tab.screen().contains(" row")
    give(tab, "-")
  }
}

// Plays the last sign of a run that owes only this row, and returns all that shows before its
// arrow.
fn screens_before(last_row: Row) -> List<(Text, Int)> {
  tab = open_saved(owing_only(Run(1), :short, last_row))
  tab.set_frame_rate(20)
  var screens = List<(Text, Int)>()
  for button in ["Carry on", "Light the sign"] {
    screens.push((tab.screen(), tab.count(css("body *"))))
    tab.click(button)
  }

  while not has_arrow(tab) {
    shown = (tab.screen(), tab.count(css("body *")))
    if screens.last() != shown { screens.push(shown) }
    wait(50ms)
  }

  expect tab.attribute(css(".arrow"), "data-row") == last_row.name
  tab.close()
  screens
}

test "the page doesn't let on which row is still owed" {
  expect screens_before(each(Row.middle, Row.bottom)) == screens_before(:top)
}

import test_tabs { BrowserTab, css, wait }
import ./examples { fading_answers, finished_run, run_scoring }
import ./player { letters_in, open_results, open_saved }

with test_tabs

// How bright each letter is, in reading order.
fn lights(tab: BrowserTab) -> Text {
  List
    .filled_by(12, place => {
      tab.attribute(css(".afterimage > g:nth-of-type({place + 1}) .light"), "opacity") else "?"
    })
    .join(" ")
}

fn readout(tab: BrowserTab) -> Text { tab.texts(css(".readout")).join("") }

test "the sign loses letters at the player's rate, and from their weakest places first" {
  tab = open_results(finished_run(fading_answers))
  expect letters_in(tab, ".afterimage", 12) == "BCDFGHJKLMNP"
  for (ms, words, expected) in [
    ("-50", "The sign is lit", "1 1 1 1 1 1 1 1 1 1 1 1"),
    ("50", "10.0 letters at 50 ms", "1 1 1 0 1 1 1 1 1 1 1 0"),
    ("200", "8.0 letters at 200 ms", "1 1 1 0 1 1 1 0 1 1 0 0"),
    ("350", "6.3 letters at 350 ms", "0 1 1 0 1 1 1 0 1 0.25 0 0"),
    ("1000", "4.5 letters at 1000 ms", "0 0 1 0 0.5 1 1 0 1 0 0 0"),
  ] {
    tab.type("Time", ms)
    wait(100ms)
    expect readout(tab) == words and lights(tab) == expected
  }

  expect tab.attribute(css(".playhead"), "d") == "M540 40V340"
}

test "the replay starts by itself in slow motion, and real time takes 1.1 seconds" {
  tab = open_results(finished_run(fading_answers))
  wait(6400ms)
  expect tab.is_visible("Pause")
  wait(400ms)
  expect readout(tab) == "4.5 letters at 1000 ms"

  tab.click("Real time")
  tab.click("Replay")
  expect readout(tab) == "The sign is lit"
  wait(1s)
  expect tab.is_visible("Pause")
  wait(200ms)
  expect tab.is_visible("Replay")
}

test "a paused replay stays put, and then goes on from there" {
  tab = open_results(finished_run(fading_answers))
  wait(2s)
  tab.click("Pause")
  paused = readout(tab)
  wait(2s)
  expect readout(tab) == paused
  tab.click("Replay")
  wait(4800ms)
  expect readout(tab) == "4.5 letters at 1000 ms"
}

test "the replay waits to be pressed if the browser asks for reduced motion" {
  tab = open_saved(run_scoring([[3], [2], [2], [1]]))
  tab.set_reduced_motion(true)
  tab.click("See your results")
  wait(3s)
  expect readout(tab) == "9.0 letters at 0 ms"
  tab.click("Replay")
  wait(7s)
  expect readout(tab) == "3.0 letters at 1000 ms"
}

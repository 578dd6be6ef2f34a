// Waiting by the screen's own frames, since a timer knows nothing of when things are painted.
import browser
import ./timing { Change, Fault, Frame, is_due, median }
import ./viewport { Viewport }

// How long the player has to settle their eyes on the cross.
const settling_ms = 900

// Brings the sign into view and waits while the player settles, and meanwhile finds out how long
// this screen's frames are.
pub fn settle() -> Int {
  await next_draw()
  Viewport.bring_rows_into_view()
  began = (await next_frame()).began
  var last = began, lengths = List<Int>()
  while last - began < settling_ms {
    now = (await next_frame()).began
    lengths.push(now - last)
    last = now
  }

  median(lengths)
}

// Waits for the frame that's nearest to the target time, which may be the current one. It fails if
// the sign is out of view on the way.
pub fn frame_nearest(target: Int, current: Frame, usual_frame_ms: Int) -> Frame {
  claim succeeds == every Viewport.shows_rows returned is_in_view { is_in_view }

  var frame = current
  while not is_due(frame.began, target, usual_frame_ms) { frame = await watch_frame() }

  frame
}

// These two are like `next_frame` and `time_drawing`, but fail if the sign isn't then in view.
pub fn watch_frame() -> Frame {
  claim if succeeds { next_frame returned result }
  claim after next_frame returned _ { succeeds == (Viewport.shows_rows returned true) }

  frame = await next_frame()
  if not Viewport.shows_rows() { fail Fault.off_screen }
  frame
}

pub fn watch_drawing() -> Change {
  claim if succeeds { time_drawing returned result }
  claim after time_drawing returned _ { succeeds == (Viewport.shows_rows returned true) }

  change = await time_drawing()
  if not Viewport.shows_rows() { fail Fault.off_screen }
  change
}

pub fn next_frame() -> Frame {
  began = whole_ms(await Window.next_frame())

  // This is the clock that frames are timed by, but a browser may round it down.
  Frame { began, ran: max(began, real_time()) }
}

// Call this in a frame, just after changing what the page shows. It returns once that's been drawn.
pub fn time_drawing() -> Change {
  await next_draw()
  made = real_time()

  // A timer can't go off until the browser has finished the frame.
  await sleep(0ms)
  Change { made, drawn: real_time() }
}

fn real_time() -> Int { whole_ms(window.performance.now()) }

fn whole_ms(time: F64) -> Int {
  time.round().to_int() else panic("a time is a finite number")
}

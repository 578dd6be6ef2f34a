// Waiting by the screen's own frames, since a timer knows nothing of when things are painted.
import ./timing { is_due, usual_length }

// How long the player has to settle their eyes on the cross.
const settling_ms = 900

// Waits while the player settles, and meanwhile finds out how long this screen's frames are.
pub fn settle() -> Int {
  began = await next_frame_ms()
  var last = began, lengths = List<Int>()
  while last - began < settling_ms {
    now = await next_frame_ms()
    lengths.push(now - last)
    last = now
  }

  usual_length(lengths)
}

// Waits for the frame that's nearest to the target time, which may be the current one.
pub fn frame_nearest(target: Int, current: Int, frame_length: Int) -> Int {
  var now = current
  while not is_due(now, target, frame_length) { now = await next_frame_ms() }
  now
}

pub fn next_frame_ms() -> Int {
  time = await Window.next_frame()
  time.round().to_int() else panic("a frame's time is a finite number")
}

// How long a sign should show, how long the arrow should wait, and when the screen got that wrong.
// All times here are in milliseconds.
import json { Json }
import ./sign { Sign }

// The flash is over before the eyes can move to one of the rows.
pub const flash_ms = 100

// This lets a 60 Hz screen drop one frame, but not two.
pub const tolerance_ms = 25

// Even the shortest delay is a few frames, so a flash can be judged before any arrow shows.
pub table Delay | ms: Int {
  instant       | 50
  short         | 200
  medium        | 500
  long          | 1000
}

pub Delay is Json

// A page can't see the screen, only its frames. If a frame is slow, there's no telling whether it
// was painted before or after the holdup, so a flash has a least and a most time. The gap has too,
// and this keeps whichever is further from the delay.
pub data Timing is Json { least_flash_ms: Int, most_flash_ms: Int, gap_ms: Int }

// The time that the browser gives a frame, and the real time at which the page got to run in it.
// After a holdup, the two can be far apart.
pub data Frame { began: Int, ran: Int } where began <= ran

// The real times at which a change to the sign was in the page, and by which the browser had drawn
// it. Both come after its frame began to run, and on a slow machine, long after.
pub data Change { made: Int, drawn: Int } where made <= drawn

// The three changes in one showing, and the frame that followed each.
pub data Frames {
  usual_frame_ms: Int,
  lit: Change,
  after_lit: Frame,
  dark: Change,
  after_dark: Frame,
  arrow: Change,
  after_arrow: Frame,
}

// When those changes were painted.
spec data Painting { on: Int, off: Int, arrow: Int }

// What's assumed of a screen. A change is painted no sooner than it's made, and no later than it's
// been drawn, unless the next frame is held up, when it may be late by as much.
spec fn may_be_painted(at: Int, change: Change, next: Frame, usual_frame_ms: Int) -> Bool {
  change.made <= at and (at <= change.drawn or at + usual_frame_ms <= next.ran)
}

spec fn Frames.allow(self, painting: Painting) -> Bool {
  may_be_painted(painting.on, @lit, @after_lit, @usual_frame_ms)
    and may_be_painted(painting.off, @dark, @after_dark, @usual_frame_ms)
    and may_be_painted(painting.arrow, @arrow, @after_arrow, @usual_frame_ms)
}

pub fn measure(frames: Frames, delay: Delay) -> Timing {
  // A slow frame can never make a flash seem shorter than the letters were on the page.
  claim result.most_flash_ms >= frames.dark.made - frames.lit.made
  claim result.most_flash_ms >= frames.dark.drawn - frames.lit.drawn

  // However the frames were painted, the flash was within its two times, and the gap no worse.
  claim every on: Int {
    every off: Int {
      every arrow: Int {
        if frames.allow(Painting { on, off, arrow }) {
          result.least_flash_ms <= off - on <= result.most_flash_ms
            and distance(arrow - off, delay.ms) <= distance(result.gap_ms, delay.ms)
        }
      }
    }
  }

  latest_start = max(frames.lit.drawn, frames.after_lit.ran - frames.usual_frame_ms)
  latest_end = max(frames.dark.drawn, frames.after_dark.ran - frames.usual_frame_ms)
  latest_arrow = max(frames.arrow.drawn, frames.after_arrow.ran - frames.usual_frame_ms)
  least_gap = frames.arrow.made - latest_end
  most_gap = latest_arrow - frames.dark.made
  Timing {
    least_flash_ms: frames.dark.made - latest_start,
    most_flash_ms: latest_end - frames.lit.made,
    gap_ms: if delay.ms - least_gap > most_gap - delay.ms { least_gap } else { most_gap },
  }
}

// Whether this frame is nearer to the target than the next one would be.
pub fn is_due(now: Int, target: Int, usual_frame_ms: Int) -> Bool {
  claim if usual_frame_ms > 0 {
    result == (distance(now, target) <= distance(now + usual_frame_ms, target))
  }

  2 * now + usual_frame_ms >= 2 * target
}

// A frame's usual length is the median of many, since one slow frame doesn't move that.
pub fn median(lengths: [Int]) -> Int {
  require lengths.size > 0

  lengths.sorted()[lengths.size / 2]
}

// A showing that can be trusted. Only one of these can be asked about, or be scored.
pub type Glimpse { pub readonly sign: Sign, pub readonly delay: Delay, pub readonly timing: Timing }
  claim @timing.most_flash_ms <= 125
  claim @timing.least_flash_ms >= 75
  claim @delay.ms - 25 <= @timing.gap_ms <= @delay.ms + 25

pub Glimpse is Json

pub type Fault =
  | flash_too_long(ms: Int)
  | flash_too_short
  | arrow_mistimed
  | looked_away
  | off_screen
  | interrupted

pub type Judgment = clean(Glimpse) | spoiled(Fault)

pub fn judge(sign: Sign, delay: Delay, timing: Timing) -> Judgment {
  spec is_on_time = timing.least_flash_ms >= 75
    and timing.most_flash_ms <= 125
    and delay.ms - 25 <= timing.gap_ms <= delay.ms + 25
  claim (result is :clean(_)) == is_on_time
  claim if result is :clean(seen) {
    seen.sign == sign and seen.delay == delay and seen.timing == timing
  }

  // The player is given a reason that's true.
  claim if result is :spoiled(fault) {
    match fault {
      :flash_too_long(ms) => ms == timing.most_flash_ms and ms > 125
      :flash_too_short => timing.least_flash_ms < 75
      :arrow_mistimed => distance(timing.gap_ms, delay.ms) > 25
      :looked_away | :off_screen | :interrupted => false
    }
  }

  if timing.most_flash_ms > flash_ms + tolerance_ms {
    return :spoiled(:flash_too_long(timing.most_flash_ms))
  }

  if timing.least_flash_ms < flash_ms - tolerance_ms { return :spoiled(:flash_too_short) }
  if (timing.gap_ms - delay.ms).abs() > tolerance_ms { return :spoiled(:arrow_mistimed) }
  :clean(Glimpse { sign, delay, timing })
}

spec fn distance(one: Int, other: Int) -> Int { max(one - other, other - one) }

spec fn is_fair(painting: Painting, delay: Delay) -> Bool {
  75 <= painting.off - painting.on <= 125
    and delay.ms - 25 <= painting.arrow - painting.off <= delay.ms + 25
}

// Nobody is scored on a sign that may have been on the screen for too long or too short a time, or
// whose arrow may have been early or late.
pub proof fn counted_only_if_fair(sign: Sign, delay: Delay, frames: Frames, painting: Painting) {
  require frames.allow(painting)
  claim if judge(sign, delay, measure(frames, delay)) is :clean(_) { is_fair(painting, delay) }
}

// Nor is a sign left out for nothing. It's counted unless one of the extremes would be unfair.
pub proof fn left_out_only_if_in_doubt(sign: Sign, delay: Delay, frames: Frames) {
  claim if judge(sign, delay, measure(frames, delay)) is :spoiled(_) {
    any on in extremes(frames.lit, frames.after_lit, frames.usual_frame_ms) {
      any off in extremes(frames.dark, frames.after_dark, frames.usual_frame_ms) {
        any arrow in extremes(frames.arrow, frames.after_arrow, frames.usual_frame_ms) {
          frames.allow(Painting { on, off, arrow })
            and not is_fair(Painting { on, off, arrow }, delay)
        }
      }
    }
  }
}

spec fn extremes(change: Change, next: Frame, usual_frame_ms: Int) -> [Int] {
  [change.made, change.drawn, next.ran - usual_frame_ms]
}

// The player's own rate of forgetting, as a line through their four estimates.
import ./estimate { Amount }
import ./timing { Delay }

pub const last_ms = Delay.long.ms
pub type Elapsed = Int where 0 <= it <= last_ms

// There's a level for each delay. A letter that's gone can't come back, so they never rise.
pub type Fade { pub readonly levels: [Amount; 4] }
  claim @levels[0] >= @levels[1] >= @levels[2] >= @levels[3]

// Where a later estimate is higher than an earlier one, that's put down to luck, and they share
// their mean. This is the closest line that never rises, which is known as isotonic regression.
pub fn Fade.new(measured: [Amount; 4]) -> Fade {
  claim if measured[0] >= measured[1] >= measured[2] >= measured[3] { result.levels == measured }

  // Each level stretch of the line is at the mean of its own estimates, rounded down. It has no
  // first part whose mean is higher, nor a last part whose mean is lower, so no fall is hidden.
  claim every to in 0..4 {
    every from in 0..=to {
      level = result.levels[from]
      mean = measured[from..=to].sum() / (to - from + 1)
      if result.levels[to] == level {
        (if from == 0 or result.levels[from - 1] > level { mean <= level })
          and (if to == 3 or result.levels[to + 1] < level { mean >= level })
      }
    }
  }

  // The line credits the player with the letters that they had, and never leaves their range.
  claim 0 <= measured.sum() - result.levels.sum() < 4
  claim every level in result.levels {
    measured.any(amount => amount <= level) and measured.any(amount => amount >= level)
  }

  Fade {
    levels: [pooled(measured, 0), pooled(measured, 1), pooled(measured, 2), pooled(measured, 3)],
  }
}

fn pooled(measured: [Amount; 4], at: Int) -> Amount {
  var lowest = highest_mean(measured, 0, at)
  for from in 1..4 {
    if from <= at { lowest = min(lowest, highest_mean(measured, from, at)) }
  }

  lowest
}

// Of the stretches that begin at `from` and take in `at`, returns the highest mean.
fn highest_mean(measured: [Amount; 4], from: Int, at: Int) -> Amount {
  var highest = 0, total = 0
  for to in 0..4 {
    if to >= from { total += measured[to] }
    if to >= at { highest = max(highest, total / (to - from + 1)) }
  }

  highest
}

// The line is straight from each delay to the next. Nothing was measured before the first, so it's
// level there.
pub fn Fade.at(self, ms: Elapsed) -> Amount {
  claim every delay: Delay { ms != delay.ms or result == @levels[Int(delay)] }

  if ms <= Delay.instant.ms { return @levels[0] }
  if ms <= Delay.short.ms { return @between(:instant, :short, ms) }
  if ms <= Delay.medium.ms { return @between(:short, :medium, ms) }
  @between(:medium, :long, ms)
}

fn Fade.between(self, earlier: Delay, later: Delay, ms: Elapsed) -> Amount {
  (high, low) = (@levels[Int(earlier)], @levels[Int(later)])
  high - (high - low) * (ms - earlier.ms) / (later.ms - earlier.ms)
}

pub proof fn is_straight_between_delays(fade: Fade, ms: Elapsed) {
  claim if ms <= 50 { fade.at(ms) == fade.levels[0] }
  claim every index in 0..3 {
    (from, to) = (Delay.all[index].ms, Delay.all[index + 1].ms)
    if from <= ms <= to {
      fade.at(ms)
        == (fade.levels[index] * (to - ms) + fade.levels[index + 1] * (ms - from)).ceil_div(
          to - from
        )
    }
  }
}

pub proof fn never_rises(fade: Fade, earlier: Elapsed, later: Elapsed) {
  claim if earlier <= later { fade.at(earlier) >= fade.at(later) }
}

// Returns when half of the whole drop has happened.
pub fn Fade.halfway_ms(self) -> Elapsed {
  spec drop = @at(0) - @at(1000)
  claim 2 * (@at(0) - @at(result)) >= drop
  claim every ms in 0..result { 2 * (@at(0) - @at(ms)) < drop }

  for ms in 0..last_ms {
    if 2 * @at(ms) <= @levels[0] + @levels[3] { return ms }
  }

  last_ms
}

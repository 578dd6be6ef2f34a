// The signs in which all three rows are asked for. A run has six, apart from its trials.
import json { Json }
import ./timing { Delay, Glimpse }
import ./trial { WholeTrial }

pub const whole_count = 6
pub const whole_delay = Delay.instant

pub type WholeSigns {
  pub readonly trials: List<WholeTrial> = [],
  pub readonly waiting: Glimpse? = none,
  pub readonly left_out: Size = 0,
}
  claim @trials.size + (if @waiting is none { 0 } else { 1 }) <= 6
  claim every trial in @trials { trial.glimpse.delay.ms == 50 }
  claim if @waiting is some(glimpse) { glimpse.delay.ms == 50 }
  // A whole sign that's been read is never changed or forgotten.
  claim every method { @trials.starts_with(old @trials) }

pub WholeSigns is Json

pub fn WholeSigns.new() -> WholeSigns {
  claim not result.has_begun()

  WholeSigns {}
}

pub fn WholeSigns.has_begun(self) -> Bool {
  claim result == (@trials.size > 0 or @waiting is not none or @left_out > 0)

  not @trials.is_empty() or @waiting is not none or @left_out > 0
}

pub fn WholeSigns.is_complete(self) -> Bool {
  claim result == (@trials.size == 6)

  @trials.size == whole_count
}

pub fn WholeSigns.progress(self) -> Text { "{@trials.size} of {whole_count} whole signs read" }

// Returns false if there's no room for the question, as when another tab got there first.
pub fn WholeSigns.ask(edit self, glimpse: Glimpse) -> Bool {
  claim result == (old @waiting is none and old @trials.size < 6 and glimpse.delay.ms == 50)
  claim identical(self, if result { WholeSigns { ..old self, waiting: glimpse } } else { old self })

  if @waiting is not none or @is_complete() or glimpse.delay != whole_delay { return false }
  @waiting = glimpse
  true
}

// Returns false unless this is the question that's waiting, so none is answered twice.
pub fn WholeSigns.record(edit self, trial: WholeTrial) -> Bool {
  claim result == (old @waiting == trial.glimpse)
  claim if result {
    @trials == old @trials + [trial] and @waiting is none and @left_out == old @left_out
  } else {
    identical(self, old self)
  }

  if @waiting != trial.glimpse { return false }
  @trials.push(trial)
  @waiting = none
  true
}

pub fn WholeSigns.leave_out(edit self) {
  claim identical(self, WholeSigns { ..old self, left_out: old @left_out + 1 })

  @left_out += 1
}

// Leaves out the question that's waiting. Returns false if there's none, so none is left out twice.
pub fn WholeSigns.interrupt(edit self) -> Bool {
  claim result == (old @waiting is not none)
  claim @waiting is none and @trials == old @trials
  claim @left_out == old @left_out + (if result { 1 } else { 0 })

  if @waiting is none { return false }
  @waiting = none
  @leave_out()
  true
}

// The signs in which all three rows are asked for. A run has six, apart from its trials.
part of run

pub const whole_count = 6
pub const whole_delay = Delay.instant

pub type WholeSigns {
  pub readonly trials: List<WholeTrial> = [],
  pub readonly waiting: Glimpse? = none,
  pub readonly left_out: Size = 0,
}
  claim @trials.size + (if @waiting is none { 0 } else { 1 }) <= 6
  claim every trial in @trials { trial.glimpse.delay.ms == 50 }
  claim if @waiting is some(glimpse) { glimpse.delay.ms == 50 }

pub WholeSigns is Json

pub fn WholeSigns.new() -> WholeSigns {
  claim not result.has_begun()

  WholeSigns {}
}

pub fn WholeSigns.is_complete(self) -> Bool {
  claim result == (@trials.size == 6)

  @trials.size == whole_count
}

pub fn WholeSigns.progress(self) -> Text { "{@trials.size} of {whole_count} whole signs read" }

// Whole signs are offered with the results, until all six have been read.
pub fn Run.owes_whole_sign(self) -> Bool {
  claim result == (@last_finished() is not none and @wholes.trials.size < 6)

  (@is_complete() or @extended_from is not none) and not @wholes.is_complete()
}

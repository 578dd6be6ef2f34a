// All that the results screen says about a run.
import ./afterimage { hits_by_place }
import ./estimate { Amount, Estimate, Trend, estimate, trend }
import ./fade { Fade }
import ./run { Run, Trial, rows_add_up }
import ./sign { place_count }
import ./timing { Delay }

// The estimates are in the order of their delays.
pub data Findings {
  trials: List<Trial>,
  estimates: List<Estimate>,
  trend: Trend,
  fade: Fade,
  hits: [Int; place_count],
}

// Each round asks for all twelve places at each delay.
spec fn is_estimate_of(run: Run, delay: Delay, found: Estimate) -> Bool {
  own = run.trials.filter(trial => trial.question.glimpse.delay == delay)
  found.delay == delay
    and found.right == own.sum(trial => trial.points())
    and found.asked == 12 * run.rounds
    and found.available == 1200 * found.right / found.asked
}

// An unfinished run has no findings, since its rows haven't been tested equally.
pub fn findings_of(run: Run) -> Findings? {
  claim never panics
  claim (result is not none) == run.is_complete()
  claim if result is some(found) {
    found.trials == run.trials
      and found.estimates.size == 4
      and every delay: Delay { is_estimate_of(run, delay, found.at(delay)) }
  }

  // The replay and the verdict come from those same estimates and trials.
  claim if result is some(found) {
    measured = [
      found.at(:instant).available,
      found.at(:short).available,
      found.at(:medium).available,
      found.at(:long).available,
    ]
    found.fade == Fade(measured)
      and found.hits == hits_by_place(run.trials)
      and found.trend == trend(found.estimates)
  }

  if not run.is_complete() { return none }
  estimates = Delay.all.map(delay => estimate_at(run, delay))
  var measured: [Amount; 4] = [0; 4]
  for index, found in estimates { measured[index] = found.available }
  Findings {
    trials: run.trials,
    estimates,
    trend: trend(estimates),
    fade: Fade(measured),
    hits: hits_by_place(run.trials),
  }
}

fn estimate_at(run: Run, delay: Delay) -> Estimate {
  proved require run.is_complete()
  claim is_estimate_of(run, delay, result)

  proof rows_add_up(run.trials, delay)
  estimate(run.trials, delay) else panic("each delay was tested")
}

pub fn Findings.at(self, delay: Delay) -> Estimate { @estimates[Int(delay)] }

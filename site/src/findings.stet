// All that the results screen says about a run.
import ./afterimage { hits_by_place }
import ./estimate { Amount, Estimate, Trend, estimate, trend }
import ./fade { Fade }
import ./run { Run, Trial }
import ./sign { place_count }
import ./timing { Delay }

// The estimates are in the order of their delays.
pub data Findings {
  trials: List<Trial>,
  estimates: List<Estimate>,
  trend: Trend,
  fade: Fade,
  hits: [Int; place_count],
}

// An unfinished run has no findings, since its rows haven't been tested equally.
pub fn findings_of(run: Run) -> Findings? {
  claim if result is some(found) { run.is_complete() and found.trials == run.trials }

  if not run.is_complete() { return none }
  estimates =
    Delay.all.map(delay => estimate(run.trials, delay) else panic("each delay was tested"))
  var measured: [Amount; 4] = [0; 4]
  for index, found in estimates { measured[index] = found.available }
  Findings {
    trials: run.trials,
    estimates,
    trend: trend(estimates),
    fade: Fade(measured),
    hits: hits_by_place(run.trials),
  }
}

pub fn Findings.at(self, delay: Delay) -> Estimate { @estimates[Int(delay)] }

// All that the results screen says about a run.
import ./afterimage { hits_by_place }
import ./balance { rows_add_up }
import ./estimate { Amount, Estimate, Verdict, estimate, verdict_of }
import ./fade { Fade }
import ./run { Run }
import ./sign { Row, place_count }
import ./timing { Delay }
import ./trial { Trial }

// The estimates are in the order of their delays.
pub data Findings {
  trials: List<Trial>,
  estimates: List<Estimate>,
  verdict: Verdict,
  fade: Fade,
  hits: [Int; place_count],
  left_out: Int,
}

// Each round asks for all twelve places at each delay.
spec fn is_estimate_of(run: Run, delay: Delay, found: Estimate) -> Bool {
  own = run.trials.filter(trial => trial.question.glimpse.delay == delay)
  found.delay == delay
    and found.right == own.sum(trial => trial.points())
    and found.squares == own.sum(trial => trial.points() * trial.points())
    and found.asked == 12 * run.rounds
    and found.available == 1200 * found.right / found.asked
}

// These are of the run as it was last finished, since its rows haven't been tested equally in any
// signs after that.
pub fn findings_of(run: Run) -> Findings? {
  claim never panics
  claim (result is none) == (run.last_finished() is none)
  claim if result is some(found) and run.last_finished() is some(finished) {
    found.trials == finished.trials
      and found.left_out == finished.left_out
      and found.estimates.size == 4
      and every delay: Delay { is_estimate_of(finished, delay, found.at(delay)) }
  }

  // Nobody is shown results from signs in which a delay tested one row more often than another.
  claim if result is some(found) {
    every delay: Delay {
      every row: Row {
        12 * found.trials.count(
          trial => trial.question.glimpse.delay == delay and trial.question.row == row
        ) == found.trials.size
      }
    }
  }

  // The replay and the verdict come from those same estimates and trials.
  claim if result is some(found) {
    measured = [
      found.at(:instant).available,
      found.at(:short).available,
      found.at(:medium).available,
      found.at(:long).available,
    ]
    found.fade == Fade(measured)
      and found.hits == hits_by_place(found.trials)
      and found.verdict == verdict_of(found.estimates)
  }

  finished = try run.last_finished()
  prove finished.trials.size == finished.length()
  estimates = Delay.all.map(delay => estimate_at(finished, delay))
  var measured: [Amount; 4] = [0; 4]
  for index, found in estimates { measured[index] = found.available }
  Findings {
    trials: finished.trials,
    estimates,
    verdict: verdict_of(estimates),
    fade: Fade(measured),
    hits: hits_by_place(finished.trials),
    left_out: finished.left_out,
  }
}

// Whole signs change nothing in the findings, nor which rows and delays are owed.
pub proof fn ignores_whole_signs(one: Run, other: Run) {
  require (one.rounds, one.trials, one.waiting, one.left_out, one.extended_from)
    == (other.rounds, other.trials, other.waiting, other.left_out, other.extended_from)
  claim identical(findings_of(one), findings_of(other))
  claim every delay: Delay {
    every row: Row { one.owed(delay, row) == other.owed(delay, row) }
  }

  // The findings come from the finished run alone, and that has no whole signs.
  prove identical(one.last_finished(), other.last_finished())
}

// The order in which the signs were read changes no estimate, nor the verdict, nor the fade.
pub proof fn ignores_order(one: Run, other: Run) {
  claim if findings_of(one) is some(first)
      and findings_of(other) is some(second)
      and is_permutation(first.trials, second.trials) {
    first.estimates == second.estimates
      and first.verdict == second.verdict
      and first.fade == second.fade
  }
}

fn estimate_at(run: Run, delay: Delay) -> Estimate {
  proved require run.is_complete()
  claim is_estimate_of(run, delay, result)

  proof rows_add_up(run.trials, delay)
  estimate(run.trials, delay) else panic("each delay was tested")
}

pub fn Findings.at(self, delay: Delay) -> Estimate { @estimates[Int(delay)] }

// Compares what the player could name of a whole sign with what they had as it went dark.
import ./estimate { Amount, one_letter, to_tenth }
import ./findings { Findings }
import ./luck { Fraction, Sample, could_be_luck }
import ./run { WholeSigns, whole_count }

// The mean score of the whole signs, to the nearest tenth. It's none until all have been read.
pub fn span_of(wholes: WholeSigns) -> Amount? {
  spec total = wholes.trials.sum(trial => trial.points())
  claim (result is not none) == (wholes.trials.size == 6)
  claim if result is some(span) { span % 10 == 0 and -30 < 6 * span - 100 * total < 30 }

  if not wholes.is_complete() { return none }
  to_tenth(one_letter * wholes.trials.sum(trial => trial.points()) / whole_count)
}

pub type Lead = no_lead | possible_lead(Amount) | clear_lead(Amount)

// Both figures are taken as they're shown, so that the player can do the subtraction.
pub data Comparison { span: Amount, had: Amount, lead: Lead }

pub fn compare(findings: Findings, wholes: WholeSigns) -> Comparison? {
  claim (result is none) == (wholes.trials.size != 6)
  claim if result is some(found) {
    found.span == span_of(wholes)
      and found.had % 10 == 0
      and -5 < found.had - findings.at(:instant).available <= 5
  }

  // Nobody is told of a lead unless they had at least a letter more than they could name.
  claim if result is some(found) {
    match found.lead {
      :no_lead => found.had - found.span < 100 or findings.verdict == :nothing_read
      :possible_lead(lead) | :clear_lead(lead) => lead == found.had - found.span and lead >= 100
    }
  }

  // Nor is anybody told both that they were guessing and that they have a lead.
  claim if result is some(found) and findings.verdict == :nothing_read { found.lead == :no_lead }

  span = try span_of(wholes)
  had = to_tenth(findings.at(:instant).available)
  lead = had - span
  if lead < one_letter or findings.verdict == :nothing_read {
    return Comparison { span, had, lead: :no_lead }
  }

  shown_gap = Fraction { over: lead, under: 1 }
  is_in_doubt = could_be_luck(shown_gap, findings.at(:instant).sample(), sample_of(wholes))
  Comparison { span, had, lead: if is_in_doubt { :possible_lead(lead) } else { :clear_lead(lead) } }
}

fn sample_of(wholes: WholeSigns) -> Sample {
  scores = wholes.trials.map(trial => trial.points())
  Sample {
    signs: scores.size,
    total: scores.sum(),
    squares: scores.sum(score => score * score),
    point: one_letter,
  }
}

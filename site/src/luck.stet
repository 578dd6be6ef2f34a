// The standard error, and the one test of whether the gap between two figures could be luck. The
// fade and the lead both take that test. All amounts here are in hundredths of a letter.
import ./balance { max_rounds }
import ./sign { row_count }

// The longest run has this many signs at a delay.
const max_signs = max_rounds * row_count

// The scores behind one figure: how many there are, their sum, the sum of their squares, and the
// amount that each point of a score stands for. The bounds are what the longest run can reach,
// which is more than six whole signs can. They let the prover see that nothing overflows.
pub data Sample { signs: Int, total: Int, squares: Int, point: Int }
  where 0 <= signs <= max_signs
    and 0 <= total <= 4 * max_signs
    and 0 <= squares <= 16 * max_signs
    and 0 <= point <= 300

pub data Fraction { over: Int, under: Int }

// The square of the mean score's standard error is the first of these over the second.
fn Sample.spread(self) -> Int { @signs * @squares - @total * @total }
fn Sample.divisor(self) -> Int { @signs * @signs * (@signs - 1) }

// One standard error. It's for drawing, and too rough to settle a tie.
pub fn Sample.error(self) -> F64 {
  if @signs < 2 { return 0.0 }
  F64(@point) * (F64(@spread()) / F64(@divisor())).sqrt()
}

fn Sample.squared_error(self) -> Fraction {
  Fraction { over: @point * @point * @spread(), under: @divisor() }
}

// Whether the gap is no more than twice the two figures' combined standard error. It's often
// exactly twice, so both sides are squared and multiplied out, which leaves nothing to round.
pub fn could_be_luck(gap: Fraction, one: Sample, other: Sample) -> Bool {
  require 0 < gap.under <= 4 * max_signs

  (first, second) = (one.squared_error(), other.squared_error())
  combined = Fraction {
    over: first.over * second.under + second.over * first.under,
    under: first.under * second.under,
  }

  // In the longest runs, these products are too large for an Int.
  i128(gap.over * gap.over) * combined.under <= i128(4 * gap.under * gap.under) * combined.over
}

// Which letters were taken for which, and what their tubes have in common.
import ./letters { Letter, Tube }
import ./run { Trial }
import ./scoring { Mark }

// Two letters that were confused. The first was read as the second `forward` times, and the second
// as the first `backward` times.
pub data Confusion { first: Letter, second: Letter, forward: Int = 0, backward: Int = 0 }

pub fn Confusion.times(self) -> Int { @forward + @backward }

pub fn Confusion.shared(self) -> List<Tube> { @first.tubes.filter(tube => @second.tubes.has(tube)) }

pub fn Confusion.differing(self) -> List<Tube> {
  (@first.tubes + @second.tubes).filter(tube => not @shared().has(tube))
}

// The percentage of their tubes that the two letters share.
fn Confusion.likeness(self) -> Int { 100 * @shared().size / (@shared().size + @differing().size) }

// Returns the commonest first, and among those the most alike. A letter that belongs elsewhere in
// its row isn't counted, since its shape was seen and only its place was lost.
pub fn confusions(trials: [Trial]) -> List<Confusion> {
  var found = List<Confusion>()
  for trial in trials {
    (sign, row) = (trial.question.glimpse.sign, trial.question.row)
    for column, given in trial.marks() {
      typed = trial.answer.slots[column] else continue
      if given == :wrong { tally(edit found, sign.at(row, column), typed) }
    }
  }

  found.sort_by(pair => (-pair.times(), -pair.likeness()))
  found
}

fn tally(edit found: List<Confusion>, shown: Letter, typed: Letter) {
  for edit pair in found {
    if (pair.first, pair.second) == (shown, typed) {
      pair.forward += 1
      return
    }

    if (pair.second, pair.first) == (shown, typed) {
      pair.backward += 1
      return
    }
  }

  found.push(Confusion { first: shown, second: typed, forward: 1 })
}

// Returns how many of the letters that were asked for got this mark.
pub fn count_marks(trials: [Trial], wanted: Mark) -> Int {
  trials.flat_map(trial => trial.marks()).count(given => given == wanted)
}

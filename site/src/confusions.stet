// Which letters were taken for which, and what their tubes have in common.
import ./letters { Letter, Tube }
import ./scoring { mark }
import ./sign { Column }
import ./trial { Trial }

// Two letters that were confused. The first was read as the second `forward` times, and the second
// as the first `backward` times.
pub data Confusion { first: Letter, second: Letter, forward: Int = 0, backward: Int = 0 }

pub fn Confusion.times(self) -> Int { @forward + @backward }

pub fn Confusion.shared(self) -> List<Tube> {
  claim every tube: Tube {
    result.has(tube) == (@first.tubes.has(tube) and @second.tubes.has(tube))
  }

  @first.tubes.filter(tube => @second.tubes.has(tube))
}

pub fn Confusion.differing(self) -> List<Tube> {
  claim every tube: Tube {
    result.has(tube) == (@first.tubes.has(tube) != @second.tubes.has(tube))
  }

  (@first.tubes + @second.tubes).filter(tube => not @shared().has(tube))
}

// The percentage of their tubes that the two letters share.
fn Confusion.likeness_percent(self) -> Int {
  100 * @shared().size / (@shared().size + @differing().size)
}

// The sign had one letter in this slot, and the player typed another that was in neither its row
// nor its column.
spec fn is_misread(trial: Trial, column: Column, shown: Letter, typed: Letter) -> Bool {
  trial.shown(column) == shown
    and trial.answer.slots[column] == typed
    and every other in 0..4 { trial.shown(other) != typed }
    and every row in 0..3 {
      trial.question.glimpse.sign.letters[4 * row + column] != typed
    }
}

spec fn misread_in(trial: Trial, columns: Int, shown: Letter, typed: Letter) -> Int {
  require 0 <= columns <= 4

  range_list(0, columns).count(column => is_misread(trial, column, shown, typed))
}

spec fn times_misread(trials: [Trial], shown: Letter, typed: Letter) -> Int {
  trials.sum(trial => misread_in(trial, 4, shown, typed))
}

spec fn Confusion.times_of(self, shown: Letter, typed: Letter) -> Int {
  if @first == shown and @second == typed { return @forward }
  if @second == shown and @first == typed { @backward } else { 0 }
}

spec fn times_listed(pairs: [Confusion], shown: Letter, typed: Letter) -> Int {
  pairs.sum(pair => pair.times_of(shown, typed))
}

spec fn Confusion.is_of(self, one: Letter, other: Letter) -> Bool {
  (@first == one and @second == other) or (@first == other and @second == one)
}

// Every pair is of two letters that were really confused, and none is listed twice, either way
// round.
spec fn is_tidy(pairs: [Confusion]) -> Bool {
  pairs.all(pair => pair.first != pair.second and pair.forward > 0 and pair.backward >= 0)
    and every one: Letter {
      every other: Letter { pairs.count(pair => pair.is_of(one, other)) <= 1 }
    }
}

spec fn is_in_order(pairs: [Confusion]) -> Bool {
  every index in 1..pairs.size {
    (earlier, later) = (pairs[index - 1], pairs[index])
    lead = earlier.forward + earlier.backward - later.forward - later.backward
    lead > 0 or (lead == 0 and earlier.likeness_percent() >= later.likeness_percent())
  }
}

// Returns the commonest first, and among those the most alike. A letter that belongs elsewhere in
// its row or its column isn't counted, since its shape was seen and only its place was lost.
pub fn confusions(trials: [Trial]) -> List<Confusion> {
  claim is_tidy(result)
  claim every shown: Letter {
    every typed: Letter {
      times_listed(result, shown, typed) == times_misread(trials, shown, typed)
    }
  }

  claim is_in_order(result)

  var found = List<Confusion>()
  for done, trial in trials {
    // The prover can find this by itself, but takes minutes to.
    invariant is_tidy(found)
    invariant every shown: Letter {
      every typed: Letter {
        times_listed(found, shown, typed) == times_misread(trials[..done], shown, typed)
      }
    }

    (sign, row) = (trial.question.glimpse.sign, trial.question.row)
    for column, given in trial.marks() {
      // The same goes here.
      invariant is_tidy(found)
      invariant every shown: Letter {
        every typed: Letter {
          times_listed(found, shown, typed)
            == times_misread(trials[..done], shown, typed) + misread_in(trial, column, shown, typed)
        }
      }

      proof one_more_column(trial, column)
      typed = trial.answer.slots[column] else continue
      if given == :wrong { count_confusion(edit found, sign.at(row, column), typed) }
    }
  }

  put_in_order(edit found)
  found
}

fn put_in_order(edit pairs: List<Confusion>) {
  claim is_permutation(pairs, old pairs) and is_in_order(pairs)

  pairs.sort_by(pair => (-pair.times(), -pair.likeness_percent()))
}

proof fn one_more_column(trial: Trial, column: Column) {
  spec is_wrong =
    mark(trial.question.glimpse.sign, trial.question.row, trial.answer, column) == :wrong
  claim every shown: Letter {
    every typed: Letter {
      is_this = is_wrong and trial.shown(column) == shown and trial.answer.slots[column] == typed
      misread_in(trial, column + 1, shown, typed)
        == misread_in(trial, column, shown, typed) + (if is_this { 1 } else { 0 })
    }
  }
}

fn count_confusion(edit found: List<Confusion>, shown: Letter, typed: Letter) {
  proved require shown != typed and is_tidy(found)
  claim is_tidy(found)
  claim every one: Letter {
    every other: Letter {
      added = if one == shown and other == typed { 1 } else { 0 }
      times_listed(found, one, other) == times_listed(old found, one, other) + added
    }
  }

  for edit pair in found {
    if (pair.first, pair.second) == (shown, typed) {
      pair.forward += 1
      return
    }

    if (pair.second, pair.first) == (shown, typed) {
      pair.backward += 1
      return
    }
  }

  found.push(Confusion { first: shown, second: typed, forward: 1 })
}

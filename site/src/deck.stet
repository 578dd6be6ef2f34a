// Draws the next delay and row from the trials that a run still owes.
import random { Rng }
import ./run { Run }
import ./sign { Row }
import ./timing { Delay }

// Picking a delay and then a row, each by how many trials it's owed, is the same as drawing a card
// from one shuffled deck of all the trials that are left.
pub fn pick_delay(run: Run, edit rng: Rng) -> Delay? {
  claim if result is some(delay) {
    any row: Row { run.owed(delay, row) > 0 }
  }

  claim if result is none {
    every delay: Delay {
      every row: Row { run.owed(delay, row) == 0 }
    }
  }

  claim Rng.choice<Delay>.calls.size == 1
    and last Rng.choice<Delay> returned drawn
    and drawn == result
  claim before Rng.choice<Delay>(_, deck) {
    every delay: Delay {
      deck.count(card => card == delay) == Row.all.sum(row => run.owed(delay, row))
    }
  }

  rng.choice(Delay.all.flat_map(delay => List.filled(rows_owed(run, delay).size, delay)))
}

// This is given the delay and nothing else, so the row can't depend on the letters.
pub fn pick_row(run: Run, delay: Delay, edit rng: Rng) -> Row? {
  claim if result is some(row) { run.owed(delay, row) > 0 }
  claim if result is none {
    every row: Row { run.owed(delay, row) == 0 }
  }

  // The row is one draw from a deck that has a card for each trial that's owed at this delay.
  claim Rng.choice<Row>.calls.size == 1 and last Rng.choice<Row> returned drawn and drawn == result
  claim before Rng.choice<Row>(_, deck) {
    every row: Row { deck.count(card => card == row) == run.owed(delay, row) }
  }

  rng.choice(rows_owed(run, delay))
}

fn rows_owed(run: Run, delay: Delay) -> List<Row> {
  claim result.size == Row.all.sum(row => run.owed(delay, row))

  Row.all.flat_map(row => List.filled(run.owed(delay, row), row))
}

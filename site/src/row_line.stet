// The line that says how the player does on each row.
import ./by_row { row_score, row_well_ahead }
import ./findings { Findings }
import ./sign { Row }
import ./trial { Trial }

// This takes findings and not a run, since counting unfinished signs would tell which rows are
// still owed.
pub view RowLine(findings: Findings) {
  <p class="by-row">{row_words(findings.trials)}</p>
}

fn row_words(trials: [Trial]) -> Text {
  pairs = Row.all.map(row => {
    score = row_score(trials, row)
    "{row.name} {score.right} of {score.asked}"
  })

  words = "By row: {pairs.join(", ")}."
  ahead = row_well_ahead(trials) else return words
  "{words} The {ahead.name} row is well ahead. Try to take in all three."
}

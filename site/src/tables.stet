// The figures behind the results.
import fields
import extra/data_table
import ./estimate { Estimate, in_letters }
import ./run { Trial }

data DelayLine { delay: Text, in_place: Text, available: Text }
DelayLine is fields.Fields

fn delay_line(found: Estimate) -> DelayLine {
  DelayLine {
    delay: "{found.delay.ms} ms",
    in_place: "{found.right} of {found.asked}",
    available: "{in_letters(found.available)} of 12",
  }
}

pub view DelayTable(estimates: List<Estimate>) {
  live columns = [
    data_table.column("delay", "Delay", sortable: false),
    data_table.column("in_place", "In place", sortable: false, numeric: true),
    data_table.column("available", "Available", sortable: false, numeric: true),
  ]
  live table = data_table.table(estimates.map(delay_line), line => line.delay, @columns)

  <data_table.Table table={@table} label="Letters at each delay" cards={false} class="delays"/>
}

data SignLine {
  number: Int,
  delay: Int,
  flash: Int,
  row: Text,
  shown: Text,
  typed: Text,
  score: Int,
}

SignLine is fields.Fields

fn sign_line(number: Int, trial: Trial) -> SignLine {
  (glimpse, row) = (trial.question.glimpse, trial.question.row)
  SignLine {
    number,
    delay: glimpse.delay.ms,
    flash: glimpse.timing.most_flash_ms,
    row: row.name,
    shown: glimpse.sign.row(row).map(letter => letter.capital()).join(""),
    typed: trial.answer.slots.map(slot => slot?.capital() else "-").join(""),
    score: trial.points(),
  }
}

pub view SignTable(trials: List<Trial>) {
  live columns = [
    data_table.column("number", "Sign"),
    data_table.column("row", "Row"),
    data_table.column("shown", "Shown", sortable: false, cell_class: "spelling"),
    data_table.column("typed", "Typed", sortable: false, cell_class: "spelling"),
    data_table.column("score", "Score", numeric: true),
    data_table.column("delay", "Delay (ms)", numeric: true),
    data_table.column("flash", "Flash (ms)", numeric: true),
  ]
  live lines = List.filled_by(trials.size, index => sign_line(index + 1, trials[index]))
  live table = data_table.table(@lines, line => "{line.number}", @columns)

  <data_table.Table table={@table} label="Every sign" cards={false} class="signs"/>
  if @table.page_count > 1 { <data_table.Footer table={@table}/> }
}

// The figures behind the results.
import fields
import extra/data_table
import ./estimate { Estimate, in_letters }
import ./letters { Letter }
import ./scoring { Answer }
import ./sign { Row }
import ./trial { Trial, WholeTrial }

data DelayLine { delay: Text, in_place: Text, available: Text }
DelayLine is fields.Fields

fn delay_line(found: Estimate) -> DelayLine {
  DelayLine {
    delay: "{found.delay.ms} ms",
    in_place: "{found.right} of {found.asked}",
    available: "{in_letters(found.available)} of 12",
  }
}

pub view DelayTable(estimates: List<Estimate>) {
  live columns = [
    data_table.column("delay", "Delay", sortable: false),
    data_table.column("in_place", "In place", sortable: false, numeric: true),
    data_table.column("available", "Available", sortable: false, numeric: true),
  ]
  live table = data_table.table(estimates.map(delay_line), line => line.delay, @columns)

  <data_table.Table table={@table} label="Letters at each delay" cards={false} class="delays"/>
}

data SignLine {
  number: Int,
  delay: Int,
  flash: Int,
  row: Text,
  shown: Text,
  typed: Text,
  score: Int,
}

SignLine is fields.Fields

fn shown_text(letters: [Letter]) -> Text { letters.map(letter => letter.capital()).join("") }

fn typed_text(answer: Answer) -> Text {
  answer.slots.map(slot => slot?.capital() else "-").join("")
}

fn sign_line(number: Int, trial: Trial) -> SignLine {
  (glimpse, row) = (trial.question.glimpse, trial.question.row)
  SignLine {
    number,
    delay: glimpse.delay.ms,
    flash: glimpse.timing.most_flash_ms,
    row: row.name,
    shown: shown_text(glimpse.sign.row(row)),
    typed: typed_text(trial.answer),
    score: trial.points(),
  }
}

pub view SignTable(trials: List<Trial>) {
  live columns = [
    data_table.column("number", "Sign"),
    data_table.column("row", "Row"),
    data_table.column("shown", "Shown", sortable: false, cell_class: "spelling"),
    data_table.column("typed", "Typed", sortable: false, cell_class: "spelling"),
    data_table.column("score", "Score", numeric: true),
    data_table.column("delay", "Delay (ms)", numeric: true),
    data_table.column("flash", "Flash (ms)", numeric: true),
  ]
  live lines = List.filled_by(trials.size, index => sign_line(index + 1, trials[index]))
  live table = data_table.table(@lines, line => "{line.number}", @columns)

  <data_table.Table table={@table} label="Every sign" cards={false} class="signs"/>
  if @table.page_count > 1 { <data_table.Footer table={@table}/> }
}

data WholeLine { number: Int, shown: Text, typed: Text, score: Int }
WholeLine is fields.Fields

fn whole_line(number: Int, trial: WholeTrial) -> WholeLine {
  WholeLine {
    number,
    shown: Row.all.map(row => shown_text(trial.glimpse.sign.row(row))).join("\n"),
    typed: trial.answers.map(typed_text).join("\n"),
    score: trial.points(),
  }
}

pub view WholeTable(trials: List<WholeTrial>) {
  live columns = [
    data_table.column("number", "Sign", sortable: false),
    data_table.column("shown", "Shown", sortable: false, cell_class: "spelling"),
    data_table.column("typed", "Typed", sortable: false, cell_class: "spelling"),
    data_table.column("score", "Score", sortable: false, numeric: true),
  ]
  live lines = List.filled_by(trials.size, index => whole_line(index + 1, trials[index]))
  live table = data_table.table(@lines, line => "{line.number}", @columns)

  <data_table.Table table={@table} label="Whole signs" cards={false} class="wholes"/>
}

// The figures behind the results.
import fields
import extra/data_table
import ./estimate { Estimate, in_letters }

data DelayLine { delay: Text, in_place: Text, available: Text }
DelayLine is fields.Fields

fn delay_line(found: Estimate) -> DelayLine {
  DelayLine {
    delay: "{found.delay.ms} ms",
    in_place: "{found.right} of {found.asked}",
    available: "{in_letters(found.available)} of 12",
  }
}

pub view DelayTable(estimates: List<Estimate>) {
  live columns = [
    data_table.column("delay", "Delay", sortable: false),
    data_table.column("in_place", "In place", sortable: false, numeric: true),
    data_table.column("available", "Available", sortable: false, numeric: true),
  ]
  live table = data_table.table(estimates.map(delay_line), line => line.delay, @columns)

  <data_table.Table table={@table} label="Letters at each delay" cards={false} class="delays"/>
}

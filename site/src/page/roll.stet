// The list of the pikas that will starve, and of those that have.
import fields
import extra/data_table
import ../rules/calendar
import ../rules/fate { Death }
import ../rules/slope { Den }
import ./dialogs { Frame }
import ./report { Report }
import ./viewpoint

pub view Roll(report: Report) {
  <Frame
    class="roll"
    title="Outlook"
    close_label="Close the list"
    on.close={dialogs.show_roll(false)}
  >
    <p>{report.outlook()}</p>
    <Deaths class="doomed" label="Will starve" deaths={report.doomed else []}/>
    <Deaths class="lost" label="Starved" deaths={report.lost}/>
  </Frame>
}

data Row { id: Text, den: Den, name: Text, date: Text, cause: Text }

Row is fields.Fields

fn row_of(death: Death) -> Row {
  Row {
    id: "{death.den} {death.born_on}",
    den: death.den,
    name: death.name,
    date: calendar.date_of(death.day),
    cause: death.cause.words,
  }
}

view Deaths(label: Str, deaths: List<Death>, ...section) {
  // The rows keep the order that they're given in.
  live columns = [
    data_table.column("name", "Pika", sortable: false),
    data_table.column("date", "When", sortable: false),
    data_table.column("cause", "Cause", sortable: false),
  ]
  live table = data_table.table(deaths.map(row_of), row => row.id, @columns)

  if not deaths.is_empty() {
    <section ...>
      <h3>{label}</h3>
      <data_table.Table table={@table} label={label} cards={false}>
        view cell(row, field) {
          if field == "name" {
            <button class="link row-link" on.click={visit(row.den)}>{row.name}</button>
          } else {
            "{@table.cell_text(row, field)}"
          }
        }
      </data_table.Table>
    </section>
  }
}

fn visit(den: Den) {
  dialogs.show_roll(false)
  viewpoint.visit_den(den)
}

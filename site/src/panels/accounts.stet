// The table that shows where all of the mass and charge has gone.
import fields
import extra/data_table { Column }
import ../ledger { Balance }
import ../session

data Line { measure: Text, trap: Text, poles: Text, jars: Text, poured: Text }
Line is fields.Fields

fn Line.new(measure: Str, balance: Balance) -> Line {
  Line {
    measure,
    trap: balance.trap.with_commas(),
    poles: balance.poles.with_commas(),
    jars: balance.jars.with_commas(),
    poured: balance.poured.with_commas(),
  }
}

fn figures(field: Str, label: Str) -> Column {
  data_table.column(field, label, sortable: false, numeric: true)
}

pub view Accounts() {
  live columns = [
    data_table.column("measure", "Total", sortable: false),
    figures("trap", "in the trap"),
    figures("poles", "+ on poles"),
    figures("jars", "+ in jars"),
    figures("poured", "= poured"),
  ]
  live lines = [
    Line("Mass", session.bench.ledger.balance(:mass)),
    Line("Charge", session.bench.ledger.balance(:charge)),
  ]
  live table = data_table.table(@lines, line => line.measure, @columns)

  <data_table.Table table={@table} label="Mass and charge" cards={false} class="accounts"/>
}

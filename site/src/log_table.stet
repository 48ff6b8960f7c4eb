// The table of hops, which is also the key to the chart's colors.
import fields
import extra/data_table
import ./chart
import ./comets { letter }
import ./flight { Flight }
import ./logbook
import ./words

data Row { leg: Int, hop: Text, fuel: Text, time: Text }
Row is fields.Fields

fn rows(flight: Flight) -> List<Row> {
  var found = List<Row>(), from = "Launch"
  for leg, hop in logbook.hops(flight) {
    to = hop.to.map(letter) else "open space"
    found.push(Row {
      leg,
      hop: if to == from { "Waiting at {to}" } else { "{from} to {to}" },
      fuel: words.puffs(hop.puffs),
      time: words.orbits(hop.ticks),
    })

    from = to
  }

  found
}

pub view LogTable(flight: Flight) {
  live columns = [
    data_table.column("hop", "Hop", sortable: false),
    data_table.column("fuel", "Fuel", sortable: false, numeric: true),
    data_table.column("time", "Time", sortable: false, numeric: true),
  ]
  live table = data_table.table(rows(flight), row => row.hop, @columns)

  <data_table.Table table={@table} label="Hops" empty="The probe never set out." cards={false}>
    view cell(row, field) {
      if field == "hop" {
        <span class="swatch" style.background-color={chart.leg_color(row.leg)}></span>
      }
      {@table.cell_text(row, field)}
    }
  </data_table.Table>
}

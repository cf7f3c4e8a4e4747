// The table of everyone's points, for the round and for the evening.
import fields
import extra/data_table
import ./state

pub data Line { place: Text, name: Text, round: Int, total: Int }
pub Line is fields.Fields

pub view Standings() {
  live lines = state.totals.ranking(state.names.size).map(row => Line {
    place: ordinal(row.place),
    name: state.names[row.seat],
    round: state.scores.at(row.seat),
    total: state.totals.at(row.seat),
  })

  live columns = [
    data_table.column("place", "Place", sortable: false),
    data_table.column("name", "Guest", sortable: false),
    data_table.column("round", "Round", sortable: false, numeric: true),
    data_table.column("total", "Total", sortable: false, numeric: true),
  ]
  live table = data_table.table(@lines, line => line.name, @columns)

  <section class="standings panel">
    <h3>"Standings, round {state.party.round}"</h3>
    <data_table.Table table={@table} label="Standings" cards={false}/>
    <p>"In total, the room has {state.totals.room} and the page has {state.totals.page}."</p>
  </section>
}

// There are at most eight places.
table ordinal(place: Int) -> Text {
  1    => "1st"
  2    => "2nd"
  3    => "3rd"
  else => "{place}th"
}

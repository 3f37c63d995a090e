// How far each stake is from its true corner, and in a challenge, how far the rival's is.
import fields
import extra/data_table
import ../finish { Finish }

data Row { stake: Text, yours: Text, rival: Text? }
Row is fields.Fields

fn in_knots(tenths: Int) -> Text { "{tenths / 10}.{tenths % 10}" }

pub view Misses(hers: Finish, rival: Finish?) {
  live rows = List.filled_by(hers.misses.size, i => Row {
    stake: "Stake {i + 1}",
    yours: in_knots(hers.misses[i]),
    rival: rival.map(against => in_knots(against.misses[i])),
  })

  live columns = [
    data_table.column("stake", "Knots off", sortable: false),
    data_table.column("yours", "Yours", sortable: false, numeric: true),
    data_table.column("rival", "Rival's", sortable: false, hidden: rival is none, numeric: true),
  ]
  live table = data_table.table(@rows, row => row.stake, @columns)

  <div class="misses">
    <data_table.Table table={@table} label="How far each stake is from its corner" cards={false}/>
  </div>
}

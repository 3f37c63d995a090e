// How far each stake is from its true corner.
import fields
import extra/data_table

data Row { stake: Text, yours: Text }
Row is fields.Fields

fn in_knots(tenths: Int) -> Text { "{tenths / 10}.{tenths % 10}" }

pub view Misses(yours: List<Int>) {
  live rows =
    List.filled_by(yours.size, i => Row { stake: "Stake {i + 1}", yours: in_knots(yours[i]) })
  live columns = [
    data_table.column("stake", "Knots off", sortable: false),
    data_table.column("yours", "Yours", sortable: false, numeric: true),
  ]
  live table = data_table.table(@rows, row => row.stake, @columns)

  <div class="misses">
    <data_table.Table table={@table} label="How far each stake is from its corner" cards={false}/>
  </div>
}

// A table that sets the student's figures beside the control's.
import fields
import extra/data_table
import ./trial { Pair }

data Row { index: Int, name: Text, yours: Int, control: Int }
Row is fields.Fields

// `picture` draws what follows a row's name, given its position. The rows keep their order.
pub view PairTable(
  label: Str,
  names: [Str],
  pairs: [Pair],
  picture: view(Int) = view(_) {},
  ...div,
) {
  live columns = [
    data_table.column("name", label, sortable: false),
    data_table.column("yours", "Yours", sortable: false, numeric: true, cell_class: "yours"),
    data_table.column("control", "Control", sortable: false, numeric: true, cell_class: "control"),
  ]
  live rows = List.filled_by(names.size, index => Row {
    index,
    name: names[index],
    yours: pairs[index].yours,
    control: pairs[index].control,
  })
  live table = data_table.table(@rows, row => row.name, @columns)

  <div class="pairs" ...>
    <data_table.Table table={@table} label={label} cards={false}>
      view cell(row, field) {
        if field == "name" {
          <div class="subject"><span class="name">{row.name}</span> picture(row.index)</div>
        } else {
          "{@table.cell_text(row, field)}"
        }
      }
    </data_table.Table>
  </div>
}

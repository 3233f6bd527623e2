// A table of simple records, each with a button to edit it.
import fields
import icons { Icon }
import extra/data_table { DataTable }

pub data RecordRow { id: Int, first: Text, second: Text, third: Text = "" }
pub RecordRow is fields.Fields

const field_names = ["first", "second", "third"]

// There's a column for each of up to three `headings`.
pub view RecordTable(noun: Str, headings: [Str], rows: List<RecordRow>, on.add, on.edit: Int) {
  live columns = columns_for(headings)
  live table = data_table.table(rows, row => "{row.id}", @columns)

  <DataTable table={@table} label="{noun}s" empty="There are no {noun}s yet.">
    view buttons() {
      <button on.click={on.add()}><Icon name={icons.plus}/>"Add {noun}"</button>
    }
    view cell(row, field) {
      if field == "actions" {
        <button
          class="ghost icon small"
          aria-label="Edit {row.first}"
          data-tip="Edit"
          on.click={on.edit(row.id)}
        >
          <Icon name={icons.pencil}/>
        </button>
      } else {
        {@table.cell_text(row, field)}
      }
    }
  </DataTable>
}

fn columns_for(headings: [Str]) -> List<data_table.Column> {
  columns = List.filled_by(
    headings.size,
    i => data_table.column(field_names[i], headings[i], cell_class: "wrap"),
  )
  columns + [data_table.actions_column("Edit")]
}

// Every physical module, whether it's on a machine or in the store.
import fields
import icons { Icon }
import extra/data_table { DataTable }
import ../forms/forms
import ../parts/wording
import ../rules/inventory { Module }
import ../shell { Shell }
import ../store

data ModuleRow { id: Int, tag: Text, kind: Text, station: Text, place: Text, modifications: Text }
pub ModuleRow is fields.Fields

fn row_for(module: Module) -> ModuleRow {
  ModuleRow {
    id: Int(module.id),
    tag: module.tag(),
    kind: wording.type_name(module.type_id),
    station: module.station.label,
    place: wording.place_of(module),
    modifications: wording.modifications_of(module),
  }
}

view Modules() at "/modules" in Shell {
  live columns = [
    data_table.column("tag", "Module"),
    data_table.column("kind", "Type", filter: true),
    data_table.column("station", "Station", filter: true),
    data_table.column("place", "Where", filter: true),
    data_table.column("modifications", "Modifications"),
  ]
  live rows = store.register.inventory.modules.map((_, module) => row_for(module))
  live table = data_table.table(@rows, row => row.tag, @columns, default_sort: "-tag")

  <title>"Modules · Retrofit Register"</title>
  <header>
    <hgroup>
      <h1>"Modules"</h1><p>"Each one keeps its modifications, wherever it's fitted."</p>
    </hgroup>
    <button on.click={forms.show(:spare)}><Icon name={icons.plus}/>"Add a spare"</button>
  </header>
  <DataTable table={@table} label="Modules" empty="There are no modules yet.">
    view cell(row, field) {
      match field {
        "tag" => <a class="row-link code" href="/modules/{row.id}">{row.tag}</a>
        else => "{@table.cell_text(row, field)}"
      }
    }
  </DataTable>
}

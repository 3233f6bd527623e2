// What the factory makes, on a tab for each kind of thing.
import widgets/tabs
import ../forms/forms { Form }
import ../parts/record_table { RecordRow, RecordTable }
import ../rules/catalog { Kit }
import ../shell { Shell }
import ../store

table Shelf | label: Str     | noun: Str     | headings: [Str] {
  kits      | "Kits"         | "kit"         | ["Kit", "Name", "Contents"]
  parts     | "Parts"        | "part"        | ["Part", "Name"]
  types     | "Module types" | "module type" | ["Type", "Name", "Station"]
  models    | "Models"       | "model"       | ["Model", "Name"]
}

view Catalog(edit shelf: Shelf = :kits) at "/catalog" in Shell {
  <title>"Catalog · Retrofit Register"</title>
  <header>
    <hgroup>
      <h1>"Catalog"</h1><p>"What machines are built from, and what bulletins call for."</p>
    </hgroup>
  </header>
  <tabs.Tabs
    id="shelves"
    aria-label="Catalog"
    items={Shelf.all}
    selected={@shelf}
    on.select={@shelf = value}
  >
    view label(item) { {item.label} }
  </tabs.Tabs>
  <tabs.Panel id="shelves">
    <RecordTable
      key={@shelf}
      noun={@shelf.noun}
      headings={@shelf.headings}
      rows={rows_on(@shelf)}
      on.add={forms.show(form_for(@shelf, none))}
      on.edit={forms.show(form_for(@shelf, value))}
    />
  </tabs.Panel>
}

fn rows_on(shelf: Shelf) -> List<RecordRow> {
  match shelf {
    :kits => store.kits.map(it => row(Int(it.id), it.number, it.name, contents_of(it)))
    :parts => store.parts.map(it => row(Int(it.id), it.number, it.name))
    :types => store.types.map(it => row(Int(it.id), it.code, it.name, it.station.label))
    :models => store.models.map(it => row(Int(it.id), it.code, it.name))
  }
}

fn row(id: Int, first: Str, second: Str, third: Str = "") -> RecordRow {
  RecordRow { id, first, second, third }
}

fn contents_of(kit: Kit) -> Text {
  kit.lines.map(line => "{line.quantity} × {store.register.parts[line.part].name}").join(" · ")
}

fn form_for(shelf: Shelf, id: Int?) -> Form {
  match shelf {
    :kits => :kit(store.kits.first_where(it => Int(it.id) == id))
    :parts => :part(store.parts.first_where(it => Int(it.id) == id))
    :types => :module_type(store.types.first_where(it => Int(it.id) == id))
    :models => :model(store.models.first_where(it => Int(it.id) == id))
  }
}

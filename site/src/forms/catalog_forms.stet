// The forms for models, module types, parts and kits.
import icons { Icon }
import ../rules/catalog { Kit, KitLine, Model, ModuleType, Part, Quantity, Station }
import ../rules/ids { KitId, ModelId, PartId, TypeId }
import ../rules/records { Record }
import ../store
import ./editor { RecordEditor }
import ./forms
import ./inputs { NameField, SelectField, filled }

pub view ModelForm(saved: Model?) {
  var code = saved?.code else ""
  var name = saved?.name else ""
  live id = saved?.id else ModelId(store.register.next_id)

  fn draft() -> Record? {
    :model(Model { id: @id, code: try filled(@code), name: try filled(@name) })
  }

  <RecordEditor noun="model" record={:model(@id)} draft={draft()}>
    <NameField label="Code" text={edit @code}/>
    <NameField label="Name" text={edit @name}/>
  </RecordEditor>
}

pub view TypeForm(saved: ModuleType?) {
  var code = saved?.code else ""
  var name = saved?.name else ""
  var station = saved?.station else Station.infeed
  live id = saved?.id else TypeId(store.register.next_id)

  fn draft() -> Record? {
    :module_type(ModuleType {
      id: @id,
      code: try filled(@code),
      name: try filled(@name),
      station: @station,
    })
  }

  <RecordEditor noun="module type" record={:module_type(@id)} draft={draft()}>
    <NameField label="Code" text={edit @code}/>
    <NameField label="Name" text={edit @name}/>
    <label>
      "Station"
      <select aria-label="Station" value={edit @station}>
        for choice in Station.all { <option value={choice.name}>{choice.label}</option> }
      </select>
    </label>
  </RecordEditor>
}

pub view PartForm(saved: Part?) {
  var number = saved?.number else ""
  var name = saved?.name else ""
  live id = saved?.id else PartId(store.register.next_id)

  fn draft() -> Record? {
    :part(Part { id: @id, number: try filled(@number), name: try filled(@name) })
  }

  <RecordEditor noun="part" record={:part(@id)} draft={draft()}>
    <NameField label="Number" text={edit @number}/>
    <NameField label="Name" text={edit @name}/>
  </RecordEditor>
}

data LineDraft { key id: Int, part: Int? = none, quantity: Quantity? = 1 }

fn drafts_of(lines: [KitLine]) -> List<LineDraft> {
  List.filled_by(lines.size, id => LineDraft {
    id,
    part: Int(lines[id].part),
    quantity: lines[id].quantity,
  })
}

pub view KitForm(saved: Kit?) {
  var number = saved?.number else ""
  var name = saved?.name else ""
  var drafts = drafts_of(saved?.lines else [])
  live id = saved?.id else KitId(store.register.next_id)

  fn draft() -> Record? {
    var kit = Kit { id: @id, number: try filled(@number), name: try filled(@name), lines: [] }
    for line in @drafts {
      kit.lines.push(KitLine { part: PartId(try line.part), quantity: try line.quantity })
    }

    :kit(kit)
  }

  <RecordEditor noun="kit" record={:kit(@id)} draft={draft()}>
    <div class="fields">
      <NameField label="Number" text={edit @number}/>
      <NameField label="Name" text={edit @name}/>
    </div>
    <KitLines drafts={edit @drafts}/>
  </RecordEditor>
}

view KitLines(edit drafts: List<LineDraft>) {
  live parts = store.parts.map(part => (Int(part.id), "{part.number} {part.name}"))

  fn add_line() {
    id = (@drafts.last()?.id else 0) + 1
    @drafts.push(LineDraft { id })
    forms.touch()
  }

  for i, draft in @drafts key draft.id {
    <div class="line">
      <SelectField label="Part {i + 1}" chosen={edit @drafts[i].part} options={@parts}/>
      <label>
        "Quantity"
        <input
          required
          inputmode="numeric"
          aria-label="Quantity of part {i + 1}"
          value={edit @drafts[i].quantity}
        />
      </label>
      <button
        type="button"
        class="ghost icon"
        aria-label="Remove part {i + 1}"
        on.click={
          _ = @drafts.remove(i)
          forms.touch()
        }
      >
        <Icon name={icons.x}/>
      </button>
    </div>
  }
  <div>
    <button type="button" on.click={add_line()}><Icon name={icons.plus}/>"Add a line"</button>
  </div>
}

// The forms for a machine, and for its serial number alone.
import ../rules/bulletin { Serial }
import ../rules/catalog { Station }
import ../rules/changes { Change }
import ../rules/ids { MachineId, ModelId, SiteId, TypeId }
import ../rules/records { Record }
import ../rules/register { Machine }
import ../store
import ./editor { Editor, RecordEditor }
import ./forms
import ./inputs { NameField, SelectField, filled }

// A station's field holds this, the id of a module type, or nothing if the station isn't recorded.
const empty_choice = "empty"

pub view MachineForm(saved: Machine?, at_site: SiteId?) {
  var name = saved?.name else ""
  var site = at_site.map(it => Int(it))
  var model = saved.map(machine => Int(machine.model))
  var serial: Serial? = saved?.serial
  var choices = List<Text>.filled(Station.all.size, "")
  live id = saved?.id else MachineId(store.register.next_id)

  fn draft() -> Machine? {
    Machine {
      id: @id,
      site: SiteId(try @site),
      name: try filled(@name),
      model: ModelId(try @model),
      serial: @serial,
    }
  }

  fn addition() -> Change? {
    types = @choices.filter_map(choice => choice.to_int().map(it => TypeId(it)))
    :add_machine(try draft(), types, Station.all.filter(it => @choices[Int(it)] == empty_choice))
  }

  <RecordEditor
    noun="machine"
    record={:machine(@id)}
    draft={draft().map(it => Record.machine(it))}
    addition={addition()}
  >
    <div class="fields">
      <NameField label="Name" text={edit @name}/>
      <SelectField
        label="Site"
        chosen={edit @site}
        options={store.sites.map(it => (Int(it.id), store.site_names[it.id]))}
        if_none="Add a site first."
      />
      <SelectField
        label="Model"
        chosen={edit @model}
        options={store.models.map(it => (Int(it.id), "{it.code} {it.name}"))}
      />
      <label>
        "Serial number" <input inputmode="numeric" placeholder="Unknown" value={edit @serial}/>
      </label>
    </div>
    if saved is none {
      <h3>"Modules fitted today"</h3>
      <div class="fields">
        for i, station in Station.all key i {
          <StationField station={station} chosen={edit @choices[i]}/>
        }
      </div>
    }
  </RecordEditor>
}

view StationField(station: Station, edit chosen: Text) {
  <label>
    {station.label}
    <select aria-label={station.label} value={edit @chosen}>
      <option value="">"Not recorded"</option>
      <option value={empty_choice}>"Empty"</option>
      for it in store.types if it.station == station {
        <option value="{Int(it.id)}">"{it.code} {it.name}"</option>
      }
    </select>
  </label>
}

pub view SerialButton(machine: Machine) {
  <button
    class="small"
    aria-label="Enter serial number of {machine.name}"
    on.click={forms.show(:serial(machine))}
  >
    "Enter serial number"
  </button>
}

pub view SerialForm(saved: Machine) {
  var serial: Serial? = none

  fn change() -> Change? { :update(:machine(Machine { ..saved, serial: try @serial })) }

  <Editor title="What does the nameplate say?" done="Serial number recorded" change={change()}>
    <label>"Serial number" <input inputmode="numeric" required value={edit @serial}/></label>
  </Editor>
}

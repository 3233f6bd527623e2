// Recording a swap at one station of a machine.
import text_search
import widgets/combobox { Combobox }
import ../parts/wording
import ../rules/catalog { Station }
import ../rules/ids { MachineId, ModuleId, TypeId }
import ../rules/inventory { Module }
import ../rules/workshop { Operation }
import ../store
import ./inputs { Choice }
import ./work { WorkForm }

const max_offered = 50

type Source = new(TypeId) | used | nothing

pub view SwapForm(machine: MachineId, station: Station, suggested: TypeId?) {
  var source = suggested.map(id => Source.new(id))
  var used: ModuleId? = none

  // This stays the module that the form opened with, even if another tab swaps it.
  var replacing = store.register.module_at(machine, station)?.id
  live outgoing = if @replacing is some(id) {
    store.register.inventory.modules.get(id)
  } else {
    none
  }

  live types = store.types.filter(it => it.station == station)

  fn operation() -> Operation? {
    match try @source {
      :new(id) => :fit_new(id, machine, @replacing)
      :used => :fit(try @used, machine, @replacing)
      :nothing => :take_off(try @replacing, machine)
    }
  }

  <WorkForm
    title="Swap the {station.label.lower_ascii()} module"
    submit="Record swap"
    done="Swap recorded"
    operation={operation()}
  >
    if @outgoing is some(module) {
      <p>
        "{wording.type_name(module.type_id)} ({module.tag()}) comes off, and goes to the store."
      </p>
    }
    if @types.is_empty() {
      <p>"The catalog has no module types for this station yet."</p>
    }
    <fieldset on.change={@used = none}>
      <legend>"What goes on"</legend>
      for it in @types {
        <Choice chosen={edit @source} option={:new(it.id)} label="New {it.code} {it.name}"/>
      }
      <Choice chosen={edit @source} option={:used} label="One from the store or another machine"/>
      if @outgoing is not none {
        <Choice chosen={edit @source} option={:nothing} label="Nothing"/>
      }
    </fieldset>
    if @source == :used {
      <ModulePicker machine={machine} station={station} picked={edit @used}/>
    }
  </WorkForm>
}

view ModulePicker(machine: MachineId, station: Station, edit picked: ModuleId?) {
  var typed = ""
  live offered = candidates(machine, station, if @picked is none { @typed } else { "" })

  <div class="picker">
    <Combobox
      aria-label="Used module"
      placeholder="Search by tag, type or place"
      text={@typed}
      options={@offered}
      on.input={(@typed, @picked) = (value, none)}
      on.pick={(@typed, @picked) = (describe(value), value.id)}
    >
      view row(module) { {describe(module)} }
    </Combobox>
    if @picked is some(id)
        and store.register.inventory.modules.get(id) is some(module)
        and module.machine is not none {
      <small class="muted">"This leaves the station empty on {wording.place_of(module)}."</small>
    }
  </div>
}

// Those in the store come first.
fn candidates(machine: MachineId, station: Station, typed: Str) -> List<Module> {
  var found = store.register.inventory.modules.values()
    .filter(it => it.station == station and it.machine != machine)
  found.retain(module => text_search.contains(describe(module), typed))
  found.sort_by(module => module.machine is not none)
  found.truncate(min(found.size, max_offered))
  found
}

fn describe(module: Module) -> Text {
  work = if module.modifications.is_empty() {
    ""
  } else {
    " with {wording.modifications_of(module)}"
  }

  "{module.tag()} · {wording.type_code(module.type_id)}{work} · {wording.place_of(module)}"
}

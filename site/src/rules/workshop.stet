// The work that an engineer does on modules, and what the log says about it.
import time
import ./catalog { Station }
import ./history { Entry }
import ./ids { BulletinId, MachineId, ModuleId, TypeId }
import ./inventory { Inventory, Modification, Module }
import ./links { is_filed_by_id, is_whole }
import ./refusal { Refusal }
import ./register { Register }

// `replacing` is the module that comes off, or none for an empty station. A station that isn't
// recorded takes no swap until something is `found` there, or it's `found_empty`.
pub type Operation =
  | stock(TypeId)
  | found(TypeId, MachineId)
  | found_empty(Station, MachineId)
  | fit_new(TypeId, MachineId, replacing: ModuleId?)
  | fit(ModuleId, MachineId, replacing: ModuleId?)
  | take_off(ModuleId, MachineId)
  | modify(ModuleId, BulletinId)
  | strike_out(ModuleId, BulletinId)

spec fn holds(register: Register, machine: MachineId, station: Station, module: ModuleId?) -> Bool {
  register.machines.has(machine)
    and register.is_recorded(machine, station)
    and if module is some(id) {
      register.inventory.modules.get(id) is some(it) and it.is_at(machine, station)
    } else {
      every _, it in register.inventory.modules { not it.is_at(machine, station) }
    }
}

// Whether everything that the work names is there, and it isn't on record already.
pub spec fn is_possible(operation: Operation, register: Register) -> Bool {
  modules = register.inventory.modules
  match operation {
    :stock(type_id) => register.types.has(type_id)
    :found(type_id, machine) => register.types.get(type_id) is some(it)
      and register.machines.has(machine)
      and not register.is_recorded(machine, it.station)
    :found_empty(station, machine) =>
      register.machines.has(machine) and not register.is_recorded(machine, station)
    :fit_new(type_id, machine, replacing) =>
      register.types.get(type_id) is some(it) and holds(register, machine, it.station, replacing)
    :fit(id, machine, replacing) => modules.get(id) is some(it)
      and it.machine != machine
      and holds(register, machine, it.station, replacing)
    :take_off(id, machine) => modules.get(id) is some(it) and it.machine == machine
    :modify(id, bulletin) => modules.get(id) is some(it)
      and register.bulletins.get(bulletin) is some(notice)
      and notice.remedy == :modify
      and notice.target == it.type_id
      and not it.is_modified_for(bulletin)
    :strike_out(id, bulletin) => modules.get(id) is some(it) and it.is_modified_for(bulletin)
  }
}

// What a module has had done, once the operation is on record.
spec fn modifications_after(
  operation: Operation,
  day: time.Date,
  module: Module,
) -> [Modification] {
  match operation {
    :modify(id, bulletin) if id == module.id =>
      module.modifications + [Modification { bulletin, day }]
    :strike_out(id, bulletin) if id == module.id =>
      module.modifications.filter(made => made.bulletin != bulletin)
    else => module.modifications
  }
}

// The machine that a module is on, once the operation is on record.
spec fn place_after(operation: Operation, before: Register, module: Module) -> MachineId? {
  match operation {
    :fit(id, machine, _) if id == module.id => machine
    :fit(id, machine, _)
      if module.machine == machine
        and before.inventory.modules.get(id)?.station == module.station => none
    :fit_new(id, machine, _)
      if module.machine == machine and before.types.get(id)?.station == module.station => none
    :take_off(id, _) if id == module.id => none
    else => module.machine
  }
}

// Each module that was there still is, where the work leaves it and with what it has had done.
pub spec fn leaves_as_asked(
  operation: Operation,
  day: time.Date,
  before: Register,
  after: Inventory,
) -> Bool {
  every id, module in before.inventory.modules {
    after.modules.get(id) is some(kept)
      and kept.type_id == module.type_id
      and kept.machine == place_after(operation, before, module)
      and kept.modifications == modifications_after(operation, day, module)
  }
}

spec fn names(operation: Operation, module: ModuleId) -> Bool {
  match operation {
    :stock(_) | :found(_, _) | :found_empty(_, _) => false
    :fit_new(_, _, replacing) => replacing == module
    :fit(id, _, replacing) => id == module or replacing == module
    :take_off(id, _) | :modify(id, _) | :strike_out(id, _) => id == module
  }
}

// Whether the operation brings in a new module of this type, at this place.
spec fn brings_in(operation: Operation, module: Module) -> Bool {
  match operation {
    :stock(type_id) => module.type_id == type_id and module.machine is none
    :found(type_id, machine) | :fit_new(type_id, machine, _) =>
      module.type_id == type_id and module.machine == machine
    else => false
  }
}

// Stocking, finding or fitting a new module adds just that one, and no other work adds any.
pub spec fn adds_as_asked(operation: Operation, before: Inventory, after: Inventory) -> Bool {
  after.modules.size
      == before.modules.size + Int(operation is :stock(_) | :found(_, _) | :fit_new(_, _, _))
    and every id, module in after.modules { before.modules.has(id) or brings_in(operation, module) }
}

// A new module gets no credit for work on the one that it replaces.
pub spec fn adds_only_unmodified(before: Inventory, after: Inventory) -> Bool {
  every id, module in after.modules { before.modules.has(id) or module.modifications.is_empty() }
}

// Whether the engineer who does the work sees this station with no module.
spec fn shows_empty(
  operation: Operation,
  before: Register,
  machine: MachineId,
  station: Station,
) -> Bool {
  match operation {
    :found_empty(at, id) => id == machine and at == station
    :take_off(id, _) | :fit(id, _, _) =>
      before.inventory.modules.get(id) is some(it) and it.is_at(machine, station)
    else => false
  }
}

pub spec fn notes_empty_stations(operation: Operation, before: Register, after: Register) -> Bool {
  every place: (MachineId, Station) {
    after.seen_empty.has(place)
      == (before.seen_empty.has(place) or shows_empty(operation, before, place.0, place.1))
  }
}

// There's an entry for each machine on which some module of `one` isn't just as it is in `other`.
spec fn covers_changes(entries: [Entry], one: Inventory, other: Inventory) -> Bool {
  every id, module in one.modules {
    if module.machine is not none and other.modules.get(id) != module {
      any entry in entries { entry.machine == module.machine }
    }
  }
}

// Work is logged for each machine that it touches, even one that only gives a module away.
pub spec fn logs_each_machine(entries: [Entry], before: Inventory, after: Inventory) -> Bool {
  covers_changes(entries, before, after) and covers_changes(entries, after, before)
}

// Returns an entry for each machine that was touched.
pub fn carry_out(edit register: Register, operation: Operation, day: time.Date) -> List<Entry> {
  spec before = old register

  // Just the work that's possible is accepted, and work that's refused alters no module.
  claim if succeeds { is_possible(operation, before) }
  claim if is_whole(before) and is_possible(operation, before) { succeeds }
  claim if fails {
    every id, module in before.inventory.modules { register.inventory.modules.get(id) == module }
  }

  // Records: work changes none and breaks no link, so the check that follows never turns it down.
  claim identical(register, Register {
    ..before,
    inventory: register.inventory,
    seen_empty: register.seen_empty,
  })

  claim if succeeds and is_whole(before) and is_filed_by_id(before) { is_whole(register) }

  // Modules: each ends up as asked, and nothing happens to one that the engineer didn't name.
  claim if succeeds { leaves_as_asked(operation, day, before, register.inventory) }
  claim every id, module in before.inventory.modules {
    names(operation, id) or register.inventory.modules.get(id) == module
  }

  claim if succeeds and is_filed_by_id(before) {
    adds_as_asked(operation, before.inventory, register.inventory)
  }

  claim adds_only_unmodified(before.inventory, register.inventory)

  // Stations: one is noted as empty just when the engineer sees it so.
  claim if succeeds { notes_empty_stations(operation, before, register) }

  // History: no machine that was touched is left without an entry.
  claim if succeeds {
    logs_each_machine(result, before.inventory, register.inventory)
  }

  match operation {
    :stock(type_id) => {
      added = add_module(edit register, type_id)
      [entry_for(added, "Booked {name_of(register, added)} into the store.", day)]
    }
    :found(type_id, machine) => {
      added = add_module(edit register, type_id)
      entry = finding(register, machine, added.station, added, day)
      register.inventory.fit(added.id, machine)
      [entry]
    }
    :found_empty(station, machine) => {
      entry = finding(register, machine, station, none, day)
      register.seen_empty.add((machine, station))
      [entry]
    }
    :fit_new(type_id, machine, replacing) => {
      added = add_module(edit register, type_id)
      fit(edit register, added, machine, replacing, day)
    }
    :fit(id, machine, replacing) => fit(edit register, find(register, id), machine, replacing, day)
    :take_off(id, machine) => [take_off(edit register, find(register, id), machine, day)]
    :modify(id, bulletin) => [modify(edit register, find(register, id), bulletin, day)]
    :strike_out(id, bulletin) => [strike_out(edit register, find(register, id), bulletin, day)]
  }
}

fn find(register: Register, id: ModuleId) -> Module {
  register.inventory.modules.get(id) else fail Refusal.missing_record
}

fn add_module(edit register: Register, type_id: TypeId) -> Module {
  id = register.inventory.add(register.types.get(type_id) else fail Refusal.missing_record)
  register.inventory.modules[id]
}

// The entry for a finding, which fails if the station is on record already.
fn finding(
  register: Register,
  machine: MachineId,
  station: Station,
  found: read Module?,
  day: time.Date,
) -> Entry {
  claim succeeds == (register.machines.has(machine) and not register.is_recorded(machine, station))
  claim if succeeds { result.machine == machine }

  place = "{station.label} on {place_of(register, machine)}"
  if register.is_recorded(machine, station) { fail Refusal.changed_since_opened }
  module = found else return Entry { day, machine, modules: [], text: "Finding: {place} is empty." }
  text = "Finding: {place} holds {name_of(register, module)}."
  Entry { day, machine, modules: [module.id], text }
}

fn fit(
  edit register: Register,
  incoming: Module,
  machine: MachineId,
  replacing: ModuleId?,
  day: time.Date,
) -> List<Entry> {
  if incoming.machine == machine { fail Refusal.already_done }
  (name, place) = (name_of(register, incoming), place_of(register, machine))
  fitted = register.module_at(machine, incoming.station)
  if fitted?.id != replacing or not register.is_recorded(machine, incoming.station) {
    fail Refusal.changed_since_opened
  }

  var entries: List<Entry> = [
    Entry { day, machine, modules: [incoming.id], text: "Fitted {name} to {place}." },
  ]
  if fitted is some(outgoing) {
    entries[0].modules.push(outgoing.id)
    entries[0].text += " {name_of(register, outgoing)} went to the store."
  }

  if incoming.machine is some(donor) {
    entries.push(Entry { day, machine: donor, modules: [], text: "Gave {name} to {place}." })
    register.seen_empty.add((donor, incoming.station))
  }

  register.inventory.fit(incoming.id, machine)
  entries
}

fn take_off(edit register: Register, module: Module, machine: MachineId, day: time.Date) -> Entry {
  if module.machine != machine { fail Refusal.already_done }
  text = "Took {name_of(register, module)} off {place_of(register, machine)}, and into the store."
  register.inventory.take_off(machine, module.station)
  register.seen_empty.add((machine, module.station))
  entry_for(module, text, day)
}

fn modify(edit register: Register, module: Module, id: BulletinId, day: time.Date) -> Entry {
  bulletin = register.bulletins.get(id) else fail Refusal.missing_record
  if bulletin.remedy != :modify or bulletin.target != module.type_id {
    fail Refusal.unsuited_bulletin
  }

  if module.is_modified_for(id) { fail Refusal.already_done }
  register.inventory.modify(module.id, Modification { bulletin: id, day })
  entry_for(module, "Modified {name_of(register, module)} as {bulletin.number} prescribes.", day)
}

fn strike_out(edit register: Register, module: Module, id: BulletinId, day: time.Date) -> Entry {
  bulletin = register.bulletins.get(id) else fail Refusal.missing_record
  if not module.is_modified_for(id) { fail Refusal.already_done }
  register.inventory.strike_out(module.id, id)
  entry_for(module, "Struck {bulletin.number} off the record of {name_of(register, module)}.", day)
}

fn entry_for(module: Module, text: Str, day: time.Date) -> Entry {
  Entry { day, machine: module.machine, modules: [module.id], text }
}

fn name_of(register: Register, module: Module) -> Text {
  "{register.types[module.type_id].code} ({module.tag()})"
}

fn place_of(register: Register, id: MachineId) -> Text {
  claim succeeds == register.machines.has(id)

  machine = register.machines.get(id) else fail Refusal.missing_record
  machine.full_name(register.site_names())
}

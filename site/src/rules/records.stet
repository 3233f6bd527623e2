// Adding, editing and deleting the records that people type in.
import unicode
import ./bulletin { Bulletin }
import ./catalog { Kit, Model, ModuleType, Part }
import ./ids { CustomerId, MachineId }
import ./links { Ref }
import ./refusal { Refusal }
import ./register { Customer, Machine, Register, Site }
import ./inventory

pub type Record =
  | customer(Customer)
  | site(Site)
  | machine(Machine)
  | bulletin(Bulletin)
  | model(Model)
  | module_type(ModuleType)
  | kit(Kit)
  | part(Part)

pub fn Record.ref(self) -> Ref {
  match self {
    :customer(it) => :customer(it.id)
    :site(it) => :site(it.id)
    :machine(it) => :machine(it.id)
    :bulletin(it) => :bulletin(it.id)
    :model(it) => :model(it.id)
    :module_type(it) => :module_type(it.id)
    :kit(it) => :kit(it.id)
    :part(it) => :part(it.id)
  }
}

// Whether the register has just this record, and not some other version of it.
pub spec fn Record.is_in(self, register: Register) -> Bool {
  match self {
    :customer(it) => register.customers.get(it.id) == it
    :site(it) => register.sites.get(it.id) == it
    :machine(it) => register.machines.get(it.id) == it
    :bulletin(it) => register.bulletins.get(it.id) == it
    :model(it) => register.models.get(it.id) == it
    :module_type(it) => register.types.get(it.id) == it
    :kit(it) => register.kits.get(it.id) == it
    :part(it) => register.parts.get(it.id) == it
  }
}

// The record that saving this one would replace.
pub fn Record.version_in(self, register: Register) -> Record? {
  match self {
    :customer(it) => :customer(try register.customers.get(it.id))
    :site(it) => :site(try register.sites.get(it.id))
    :machine(it) => :machine(try register.machines.get(it.id))
    :bulletin(it) => :bulletin(try register.bulletins.get(it.id))
    :model(it) => :model(try register.models.get(it.id))
    :module_type(it) => :module_type(try register.types.get(it.id))
    :kit(it) => :kit(try register.kits.get(it.id))
    :part(it) => :part(try register.parts.get(it.id))
  }
}

pub spec fn has_distinct_sites(register: Register) -> Bool {
  every id, site in register.sites {
    every other_id, other in register.sites {
      id == other_id
        or site.customer != other.customer
        or unicode.name_key(site.name) != unicode.name_key(other.name)
    }
  }
}

// Adds the record, or replaces the one that has its id.
pub fn save(edit register: Register, record: Record) {
  // A serial number is unique within its model, and any number of them may be unknown.
  claim if record is :machine(machine) {
    fails == any id, other in old register.machines {
      id != machine.id
        and other.model == machine.model
        and other.serial is some(serial)
        and machine.serial == serial
    }
  }

  claim if record is :site(site) {
    fails == any id, other in old register.sites {
      id != site.id
        and other.customer == site.customer
        and unicode.name_key(other.name) == unicode.name_key(site.name)
    }
  }

  claim if fails { identical(register, old register) }

  if duplicate_of(register, record) is some(what) { fail Refusal.duplicate(what) }
  if record is :bulletin(bulletin) { check_conditions(register, bulletin) }
  if record is :module_type(module_type) { check_station(register, module_type) }

  match record {
    :customer(it) => register.customers[it.id] = it
    :site(it) => register.sites[it.id] = it
    :machine(it) => register.machines[it.id] = it
    :bulletin(it) => register.bulletins[it.id] = it
    :model(it) => register.models[it.id] = it
    :module_type(it) => register.types[it.id] = it
    :kit(it) => register.kits[it.id] = it
    :part(it) => register.parts[it.id] = it
  }

  register.next_id += 1
}

// Describes another record that people couldn't tell from this one.
fn duplicate_of(register: Register, record: Record) -> Text? {
  match record {
    :customer(it) if is_taken(register.customers, it.id, it.name, other => other.name) =>
      "a customer of that name"
    :site(it) if has_namesake(register, it) => "a site of that name for that customer"
    :machine(it) if has_twin(register, it) => "a machine of that model with that serial number"
    :bulletin(it) if is_taken(register.bulletins, it.id, it.number, other => other.number) =>
      "a bulletin with that number"
    :model(it) if is_taken(register.models, it.id, it.code, other => other.code) =>
      "a model with that code"
    :module_type(it) if is_taken(register.types, it.id, it.code, other => other.code) =>
      "a module type with that code"
    :kit(it) if is_taken(register.kits, it.id, it.number, other => other.number) =>
      "a kit with that number"
    :part(it) if is_taken(register.parts, it.id, it.number, other => other.number) =>
      "a part with that number"
    else => none
  }
}

fn is_taken<K: Key, V>(records: Map<K, V>, own_id: K, name: Str, name_of: fn(V) -> Text) -> Bool {
  wanted = unicode.name_key(name)
  records.any((id, other) => id != own_id and unicode.name_key(name_of(other)) == wanted)
}

fn has_namesake(register: Register, site: Site) -> Bool {
  wanted = site_key(site)
  register.sites.any((id, other) => id != site.id and site_key(other) == wanted)
}

fn site_key(site: Site) -> (CustomerId, Text) { (site.customer, unicode.name_key(site.name)) }

fn has_twin(register: Register, machine: Machine) -> Bool {
  machine.serial is not none and register.machines.any((id, other) => {
    id != machine.id and other.model == machine.model and other.serial == machine.serial
  })
}

// A bulletin that no machine could match would leave every machine looking clear.
fn check_conditions(register: Register, bulletin: Bulletin) {
  required = (bulletin.together_with + [bulletin.target]).map(
    id => register.types.get(id) else fail Refusal.missing_record
  )
  for wanted in required {
    if bulletin.unless.has(wanted.id) {
      fail Refusal.contradiction("{wanted.code} can't be both required and ruled out.")
    }

    if required.first_where(it => it.id != wanted.id and it.station == wanted.station)
        is some(rival) {
      fail Refusal.contradiction(
        "{wanted.code} and {rival.code} share a station, so no machine has both."
      )
    }
  }

  :swap(id) = bulletin.remedy else return
  replacement = register.types.get(id) else fail Refusal.missing_record
  if id == bulletin.target or replacement.station != register.types[bulletin.target].station {
    fail Refusal.contradiction("The replacement has to be another type for the same station.")
  }
}

fn check_station(register: Register, module_type: ModuleType) {
  saved = register.types.get(module_type.id) else return
  if saved.station != module_type.station
      and Ref.module_type(saved.id).user_in(register) is not none {
    fail Refusal.contradiction("{saved.code} is in use, so its station can't be changed.")
  }
}

// Whether `save` would accept every record. It doesn't compare each pair, which would be slow.
pub fn could_be_typed_in(register: Register) -> Bool {
  claim if result { has_distinct_sites(register) }

  for _, bulletin in register.bulletins {
    check_conditions(register, bulletin) catch _ { return false }
  }

  nameplates = register.machines.filter_map((_, it) => it.serial.map(serial => (it.model, serial)))
  Set.of(nameplates).size == nameplates.size
    and all_differ(register.customers, it => it.name)
    and Set.of(register.sites.map((_, site) => site_key(site))).size == register.sites.size
    and all_differ(register.bulletins, it => it.number)
    and all_differ(register.models, it => it.code)
    and all_differ(register.types, it => it.code)
    and all_differ(register.kits, it => it.number)
    and all_differ(register.parts, it => it.number)
}

fn all_differ<K: Key, V>(records: Map<K, V>, name_of: fn(V) -> Text) -> Bool {
  Set.of(records.map((_, record) => unicode.name_key(name_of(record)))).size == records.size
}

// A fitted module is deleted only with its machine, and a spare only by itself.
pub spec fn goes_with(module: inventory.Module, deleted: Ref) -> Bool {
  if module.machine is some(id) { deleted == :machine(id) } else { deleted == :module(module.id) }
}

// A machine takes its modules with it. Any other record has to be unused.
pub fn delete(edit register: Register, ref: Ref) {
  claim every id, _ in register.inventory.modules { (old register.inventory.modules).has(id) }
  claim register.history == old register.history
  claim if succeeds {
    every id, module in old register.inventory.modules {
      register.inventory.modules.get(id) == if goes_with(module, ref) { none } else { some(module) }
    }
  }

  if ref is :machine(id) { scrap_modules(edit register, id) }
  if ref.user_in(register) is some(user) {
    fail Refusal.in_use(user.name_in(register) else panic("a link's owner is in the register"))
  }

  match ref {
    :customer(id) => register.customers.swap_remove(id)
    :site(id) => register.sites.swap_remove(id)
    :machine(id) => {
      register.machines.swap_remove(id)
      register.seen_empty.retain(((machine, _)) => machine != id)
    }
    :module(id) => register.inventory.scrap(id)
    :bulletin(id) => register.bulletins.swap_remove(id)
    :model(id) => register.models.swap_remove(id)
    :module_type(id) => register.types.swap_remove(id)
    :kit(id) => register.kits.swap_remove(id)
    :part(id) => register.parts.swap_remove(id)
  }
}

fn scrap_modules(edit register: Register, machine: MachineId) {
  claim every id, _ in register.inventory.modules { (old register.inventory.modules).has(id) }
  claim every id, it in old register.inventory.modules {
    register.inventory.modules.get(id) == if it.machine == machine { none } else { some(it) }
  }

  fitted = register.inventory.fitted_to(machine)
  for at, module in fitted {
    invariant every done in fitted[..at] { not register.inventory.modules.has(done.id) }
    invariant every id, it in old register.inventory.modules {
      it.machine == machine or register.inventory.modules.get(id) == it
    }

    register.inventory.scrap(module.id)
  }
}

// Recording what was seen at a new machine's stations. That's entered as findings, but isn't
// logged.
import time
import ./catalog { Station }
import ./ids { MachineId, TypeId }
import ./inventory { Inventory }
import ./links { is_filed_by_id }
import ./register { Register }
import ./workshop { carry_out }

// The machine has new modules of just these types, and has taken none from elsewhere.
pub spec fn is_equipped(
  machine: MachineId,
  types: [TypeId],
  before: Inventory,
  after: Inventory,
) -> Bool {
  (every id, module in before.modules { after.modules.get(id) == module })
    and (every id, module in after.modules {
      before.modules.has(id) or (module.machine == machine and types.has(module.type_id))
    })
    and every type_id in types {
      any _, module in after.modules { module.machine == machine and module.type_id == type_id }
    }
}

pub fn fit_modules(edit register: Register, machine: MachineId, types: [TypeId], day: time.Date) {
  claim if succeeds and is_filed_by_id(old register) {
    is_equipped(machine, types, old register.inventory, register.inventory)
  }

  for at, id in types {
    invariant if is_filed_by_id(old register) {
      is_equipped(machine, types[..at], old register.inventory, register.inventory)
    }

    _ = carry_out(edit register, :found(id, machine), day)
  }
}

pub fn note_empty(edit register: Register, machine: MachineId, empty: [Station], day: time.Date) {
  for at, station in empty {
    invariant every place: (MachineId, Station) {
      register.seen_empty.has(place)
        == ((old register.seen_empty).has(place)
          or (place.0 == machine and empty[..at].has(place.1)))
    }

    _ = carry_out(edit register, :found_empty(station, machine), day)
  }
}

// Recording what was seen at a new machine's stations. That's entered as findings, but isn't
// logged.
import time
import ./catalog { Station }
import ./ids { MachineId, TypeId }
import ./inventory { Inventory }
import ./links { is_filed_by_id }
import ./register { Register }
import ./workshop { adds_only_unmodified, carry_out }

// The machine has new modules of just these types, and has taken none from elsewhere.
pub spec fn is_equipped(
  machine: MachineId,
  types: [TypeId],
  before: Inventory,
  after: Inventory,
) -> Bool {
  (every id, module in before.modules { after.modules.get(id) == module })
    and (every id, module in after.modules {
      before.modules.has(id) or (module.machine == machine and types.has(module.type_id))
    })
    and every type_id in types {
      any _, module in after.modules { module.machine == machine and module.type_id == type_id }
    }
}

// The stations that have been seen empty are those from before, and just these of the machine's.
spec fn has_noted(machine: MachineId, empty: [Station], before: Register, after: Register) -> Bool {
  every place: (MachineId, Station) {
    after.seen_empty.has(place)
      == (before.seen_empty.has(place) or (place.0 == machine and empty.has(place.1)))
  }
}

pub fn equip(
  edit register: Register,
  machine: MachineId,
  types: [TypeId],
  empty: [Station],
  day: time.Date,
) {
  spec before = old register
  claim identical(register, Register {
    ..before,
    inventory: register.inventory,
    seen_empty: register.seen_empty,
  })

  claim every id, it in before.inventory.modules { register.inventory.modules.get(id) == it }
  claim adds_only_unmodified(before.inventory, register.inventory)
  claim if succeeds and is_filed_by_id(before) {
    is_equipped(machine, types, before.inventory, register.inventory)
  }

  claim if succeeds { has_noted(machine, empty, before, register) }

  for at, id in types {
    invariant has_noted(machine, [], before, register)
    invariant if is_filed_by_id(before) {
      is_equipped(machine, types[..at], before.inventory, register.inventory)
    }

    _ = carry_out(edit register, :found(id, machine), day)
  }

  for at, station in empty {
    invariant has_noted(machine, empty[..at], before, register)
    invariant if is_filed_by_id(before) {
      is_equipped(machine, types, before.inventory, register.inventory)
    }

    _ = carry_out(edit register, :found_empty(station, machine), day)
  }
}

// The physical modules, and where each one is. A modification is recorded on the module and not on
// a machine, which is how it comes to travel.
import json { Json }
import time
import ./catalog { ModuleType, Station }
import ./ids { BulletinId, MachineId, ModuleId, TypeId }

pub data Modification is Json { key bulletin: BulletinId, day: time.Date }

// A module that's on no machine is in the store.
pub data Module is Json {
  key id: ModuleId,
  type_id: TypeId,
  station: Station,
  machine: MachineId? = none,
  modifications: List<Modification> = [],
}

pub fn Module.tag(self) -> Text { "M-{Int(@id).zero_pad(4)}" }

pub fn Module.is_at(self, machine: MachineId, station: Station) -> Bool {
  @machine == machine and @station == station
}

pub fn Module.is_modified_for(self, bulletin: BulletinId) -> Bool {
  claim result == any made in @modifications { made.bulletin == bulletin }

  @modifications.any(modification => modification.bulletin == bulletin)
}

pub type Inventory { pub readonly modules: Map<ModuleId, Module> = Map(), last_id: Int = 0 }
  claim every id, module in @modules { module.id == id and Int(id) <= @last_id }
  // No station of a machine ever holds two modules.
  claim every id, module in @modules {
    every other_id, other in @modules {
      id == other_id
        or module.machine is none
        or module.machine != other.machine
        or module.station != other.station
    }
  }

pub fn Inventory.new() -> Inventory { Inventory {} }

pub fn Inventory.ids_used(self) -> Int { @last_id }

// The modules that are on a machine today.
pub fn Inventory.fitted_to(self, machine: MachineId) -> List<Module> {
  @modules.values().filter(module => module.machine == machine)
}

// Puts a new, unmodified module in the store.
pub fn Inventory.add(edit self, module_type: ModuleType) -> ModuleId {
  claim not (old @modules).has(result)
  claim @modules.get(result) is some(added) and added.modifications.is_empty()
  claim every id, module in old @modules { @modules.get(id) == module }
  claim every id, _ in @modules { id == result or (old @modules).has(id) }

  @last_id += 1
  id = ModuleId(@last_id)
  @modules[id] = Module { id, type_id: module_type.id, station: module_type.station }
  id
}

// Sends whatever is at a station to the store.
pub fn Inventory.take_off(edit self, machine: MachineId, station: Station) {
  claim every id, _ in @modules { (old @modules).has(id) }
  claim every id, module in old @modules {
    @modules.get(id)
      == if module.is_at(machine, station) { Module { ..module, machine: none } } else { module }
  }

  displaced = @modules.values().first_where(module => module.is_at(machine, station)) else return
  @modules[displaced.id].machine = none
}

// Fits a module from the store or from another machine. The one that it replaces goes to the store.
pub fn Inventory.fit(edit self, incoming: ModuleId, machine: MachineId) {
  require @modules.has(incoming)
  claim every id, _ in @modules { (old @modules).has(id) }

  // The module arrives with all its modifications, and only the one that it replaces is moved.
  claim every id, module in old @modules {
    @modules.get(id)
      == if id == incoming {
        Module { ..module, machine }
      } else if module.is_at(machine, old @modules[incoming].station) {
        Module { ..module, machine: none }
      } else {
        module
      }
  }

  station = @modules[incoming].station
  @take_off(machine, station)
  @modules[incoming].machine = machine
}

pub fn Inventory.modify(edit self, modified: ModuleId, modification: Modification) {
  require @modules.has(modified)
  claim @modules.get(modified)?.modifications
    == old @modules[modified].modifications + [modification]
  claim every id, module in old @modules { id == modified or @modules.get(id) == module }

  @modules[modified].modifications.push(modification)
}

// Strikes out a modification that was recorded by mistake.
pub fn Inventory.strike_out(edit self, modified: ModuleId, bulletin: BulletinId) {
  require @modules.has(modified)
  claim @modules.get(modified)?.modifications
    == (old @modules[modified].modifications).filter(made => made.bulletin != bulletin)
  claim every id, module in old @modules { id == modified or @modules.get(id) == module }

  @modules[modified].modifications.retain(modification => modification.bulletin != bulletin)
}

pub fn Inventory.scrap(edit self, scrapped: ModuleId) {
  claim not @modules.has(scrapped)
  claim every id, module in old @modules { id == scrapped or @modules.get(id) == module }

  @modules.swap_remove(scrapped)
}

pub data SavedInventory is Json { modules: List<Module>, last_id: Int }

// Loading checks the claims in one pass, since comparing every pair of modules would be slow.
pub Inventory is StandIn {
  fn stand_in(self) -> SavedInventory {
    SavedInventory { modules: @modules.values(), last_id: @last_id }
  }

  fn from_stand_in(take saved: SavedInventory) -> Inventory? {
    var modules = Map<ModuleId, Module>(), taken = Set<(MachineId, Station)>()
    for module in saved.modules {
      invariant every _, loaded in modules {
        if loaded.machine is some(machine) { taken.has((machine, loaded.station)) }
      }

      if modules.has(module.id) or Int(module.id) > saved.last_id { return none }
      if module.machine is some(machine) and not taken.add((machine, module.station)) {
        return none
      }

      modules[module.id] = module
    }

    Inventory { modules, last_id: saved.last_id }
  }
}

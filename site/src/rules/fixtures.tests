// A small catalog that the tests of the rules share.
import time
import ./bulletin { Bulletin, Remedy, Serial, SerialRange }
import ./catalog { Kit, KitLine, Model, ModuleType, Part, Quantity, Station }
import ./decision { Decision, Stance }
import ./ids { BulletinId, CustomerId, KitId, MachineId, ModelId, ModuleId, PartId, SiteId, TypeId }
import ./inventory { Module }
import ./register { Customer, Machine, Register, Site }
import ./verdict { Build }

pub const wrapper = ModelId(1)
pub const old_jaws = ModuleType { id: TypeId(1), code: "SJ-1", name: "Jaws", station: :sealing }
pub const new_jaws = ModuleType { id: TypeId(2), code: "SJ-2", name: "Jaws", station: :sealing }
pub const best_jaws = ModuleType { id: TypeId(3), code: "SJ-3", name: "Jaws", station: :sealing }
pub const old_drive = ModuleType { id: TypeId(4), code: "DR-1", name: "Motor", station: :drive }
pub const new_drive = ModuleType { id: TypeId(5), code: "DR-2", name: "Servo", station: :drive }
pub const curtain = ModuleType { id: TypeId(6), code: "GD-1", name: "Curtain", station: :guard }
pub const hundreds = SerialRange { first: 100, last: 199 }
pub const day = time.Date.of(2026, 3, 9) else panic("that's a date")

pub fn days_on(count: Int) -> time.Date { day.plus_days(count) else panic("that's a date") }
pub fn decided(stance: Stance) -> Decision { Decision { stance, by: "Ada", day } }

pub fn bulletin_for(id: Int, target: ModuleType, remedy: Remedy, kits: List<Int> = []) -> Bulletin {
  Bulletin {
    id: BulletinId(id),
    number: "SB-{id}",
    title: "",
    target: target.id,
    remedy,
    kits: kits.map(kit => KitId(kit)),
  }
}

pub fn part_for(id: Int) -> Part { Part { id: PartId(id), number: "P-{id}", name: "Part {id}" } }

// Each line is a part's id and its quantity.
pub fn kit_for(id: Int, lines: [(Int, Quantity)]) -> Kit {
  Kit {
    id: KitId(id),
    number: "K-{id}",
    name: "Kit {id}",
    lines: lines.map(((part, quantity)) => KitLine { part: PartId(part), quantity }),
  }
}

pub fn build_of(serial: Serial?, types: [ModuleType]) -> Build {
  modules =
    types.map(it => Module { id: ModuleId(Int(it.id)), type_id: it.id, station: it.station })
  Build { model: wrapper, serial, modules, unrecorded_types: [] }
}

pub const north = Machine {
  id: MachineId(1),
  site: SiteId(1),
  name: "North",
  model: wrapper,
  serial: 150,
}

pub const south = Machine { ..north, id: MachineId(2), name: "South", serial: 160 }

// Two machines with every station empty. SB-1 swaps old jaws for new ones, and SB-2 modifies those.
pub fn small_register() -> Register {
  var register = Register { ..Register(), next_id: 10 }
  register.customers[CustomerId(1)] = Customer { id: CustomerId(1), name: "Acme" }
  register.sites[north.site] = Site { id: north.site, customer: CustomerId(1), name: "Ulm" }
  register.models[wrapper] = Model { id: wrapper, code: "FW", name: "Wrapper" }
  for machine in [north, south] {
    register.machines[machine.id] = machine
    for station in Station.all { register.seen_empty.add((machine.id, station)) }
  }

  for it in [old_jaws, new_jaws, best_jaws, old_drive] { register.types[it.id] = it }
  for it in [bulletin_for(1, old_jaws, :swap(new_jaws.id)), bulletin_for(2, new_jaws, :modify)] {
    register.bulletins[it.id] = it
  }

  register
}

// North, as no. 1200, with the oldest of this many types at each station. There's a bulletin, with
// a kit of its own, to swap each type for each later one.
pub fn rival_register(type_counts: [Int]) -> Register {
  var register = Register { ..small_register(), types: Map(), bulletins: Map(), next_id: 10_000 }
  register.machines[north.id].serial = 1200
  for at, count in type_counts {
    types = List.filled_by(count, version => ModuleType {
      id: TypeId(at * 100 + version),
      code: "T-{at}-{version}",
      name: "Type",
      station: Station.all[at],
    })

    for version, it in types {
      register.types[it.id] = it
      for later in types[version + 1..] {
        id = register.bulletins.size + 1
        register.kits[KitId(id)] = kit_for(id, [])
        register.bulletins[BulletinId(id)] = bulletin_for(id, it, :swap(later.id), kits: [id])
      }
    }

    oldest = register.inventory.add(types[0])
    register.inventory.fit(oldest, north.id)
  }

  register
}

// Gives the machine a module at each of the last few stations, and bulletins with this many
// replacements for each. No other bulletin names their types.
pub fn with_rivals(build: Build, bulletins: [Bulletin], counts: [Int]) -> (Build, List<Bulletin>) {
  var extended = build, all: List<Bulletin> = bulletins
  for at, count in counts {
    id = 1000 * (at + 1)
    station = Station.all[Station.all.size - 1 - at]
    fitted = ModuleType { id: TypeId(id), code: "", name: "", station }
    extended.modules.push(Module { id: ModuleId(id), type_id: fitted.id, station })
    all += List.filled_by(count, it => bulletin_for(id + it, fitted, :swap(TypeId(id + it + 1))))
  }

  (extended, all)
}

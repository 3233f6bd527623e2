import json
import ./bulletin { Bulletin }
import ./catalog { ModuleType }
import ./fixtures {
  best_jaws, bulletin_for, day, new_jaws, north, old_drive, old_jaws, small_register, south,
}
import ./ids { BulletinId, CustomerId, ModuleId, SiteId }
import ./loading { read_backup }
import ./register { Customer }

// Makes the change, and returns what it did to the bulletins of each machine that it touched.
fn make(edit register: Register, change: Change) -> List<Text> {
  outcome = apply(register, change, day)
  register = outcome.register
  outcome.entries.map(entry => entry.shifts.map(shift => shift.label()).join(", "))
}

test "a modified module closes a bulletin on its next machine without opening its own" {
  var register = small_register()
  expect make(edit register, :work(:fit_new(old_jaws.id, north.id, none))) == ["Opens SB-1"]
  expect make(edit register, :work(:fit_new(old_jaws.id, south.id, none))) == ["Opens SB-1"]
  expect make(edit register, :work(:fit_new(new_jaws.id, north.id, ModuleId(1))))
    == ["Closes SB-1, Opens SB-2"]
  expect make(edit register, :work(:modify(ModuleId(3), BulletinId(2)))) == ["Closes SB-2"]
  expect make(edit register, :work(:fit(ModuleId(3), south.id, ModuleId(2)))) == ["Closes SB-1", ""]

  // The machine that it left keeps no credit for the work.
  expect make(edit register, :work(:fit_new(new_jaws.id, north.id, none))) == ["Opens SB-2"]
}

test "the machine that gives a module away is told what that closes and opens on it" {
  var register = small_register()
  unguarded = Bulletin { ..bulletin_for(3, old_drive, :modify), unless: [new_jaws.id] }
  _ = make(edit register, :add(:bulletin(unguarded)))
  for it in [new_jaws, old_drive] {
    _ = make(edit register, :work(:fit_new(it.id, north.id, none)))
  }

  expect make(edit register, :work(:fit(ModuleId(1), south.id, none)))
    == ["Opens SB-2", "Closes SB-2, Opens SB-3"]
}

test "a deleted machine takes only its own modules with it" {
  var register = small_register()
  for machine in [north, south] {
    _ = make(edit register, :work(:fit_new(old_jaws.id, machine.id, none)))
  }

  _ = make(edit register, :delete(:machine(north.id)))
  expect register.inventory.modules.keys() == [ModuleId(2)]
  expect make(edit register, :delete(:site(south.site))) fails Refusal.in_use("South")
}

test "names and serial numbers can't be repeated, though any number may be unknown" {
  var register = small_register()
  namesake = Customer { id: CustomerId(10), name: " ACME" }
  expect make(edit register, :add(:customer(namesake))) fails Refusal.duplicate(_)

  twin = Machine { ..south, serial: north.serial }
  expect make(edit register, :update(:machine(twin))) fails Refusal.duplicate(_)

  for it in [north, south] {
    _ = make(edit register, :update(:machine(Machine { ..it, serial: none })))
  }
}

test "a record can't refer to one that has gone" {
  moved = Machine { ..north, site: SiteId(9) }
  expect apply(small_register(), :update(:machine(moved)), day) fails Refusal.missing_record
}

test "adding a record replaces none, and editing one adds none" {
  stranger = Machine { ..north, id: MachineId(9), serial: none }
  change = each(Change.add(:machine(north)), Change.update(:machine(stranger)))
  expect apply(small_register(), change, day) fails Refusal.changed_since_opened
}

test "a bulletin that could never apply, or never be completed, is refused" {
  rework = bulletin_for(10, old_jaws, :modify)
  bulletin = each(
    Bulletin { ..rework, together_with: [new_jaws.id] },
    Bulletin { ..rework, unless: [old_jaws.id] },
    Bulletin { ..rework, together_with: [old_drive.id], unless: [old_drive.id] },
    Bulletin { ..rework, remedy: :swap(old_jaws.id) },
    Bulletin { ..rework, remedy: :swap(old_drive.id) },
  )

  expect apply(small_register(), :add(:bulletin(bulletin)), day) fails Refusal.contradiction(_)
}

fn to_guard(it: ModuleType) -> Change {
  :update(:module_type(ModuleType { ..it, station: :guard }))
}

test "a module type can change its station only while it's unused" {
  var register = small_register()
  _ = make(edit register, to_guard(best_jaws))
  expect make(edit register, to_guard(new_jaws)) fails Refusal.contradiction(_)
}

// The claims say what a change does if it's accepted. This also shows that the right ones are.
type Few = Int where 0 <= it <= 2
type Side = Int where 0 <= it <= 1

type Step =
  | fit_new(Few, Side)
  | move(Few, Side)
  | take_off(Few, Side)
  | modify(Few)
  | strike_out(Few)
  | scrap(Few)

data Plain { id: ModuleId, kind: ModuleType, on: Side? = none, is_modified: Bool = false }

const kinds = [new_jaws, old_jaws, old_drive]
const sides = [north.id, south.id]

// Returns the module that was there.
fn put_on(edit modules: List<Plain>, at: Int, side: Side) -> ModuleId? {
  station = modules[at].kind.station
  replaced = modules.first_where(it => it.on == side and it.kind.station == station)?.id
  for edit it in modules {
    if it.id == replaced { it.on = none }
  }

  modules[at].on = side
  replaced
}

// Takes the step in the plain list. Returns it as a change, and whether that should be accepted.
fn take_step(edit modules: List<Plain>, edit made: Int, step: Step) -> (Change, Bool)? {
  match step {
    :fit_new(kind, side) => {
      made += 1
      modules.push(Plain { id: ModuleId(made), kind: kinds[kind] })
      replaced = put_on(edit modules, modules.size - 1, side)
      (:work(:fit_new(kinds[kind].id, sides[side], replaced)), true)
    }
    :move(at, side) => {
      it = try modules.get(at)
      replaced = put_on(edit modules, at, side)
      (:work(:fit(it.id, sides[side], replaced)), it.on != side)
    }
    :take_off(at, side) => {
      it = try modules.get(at)
      if it.on == side { modules[at].on = none }
      (:work(:take_off(it.id, sides[side])), it.on == side)
    }
    :modify(at) => {
      it = try modules.get(at)
      modules[at].is_modified = it.kind == new_jaws
      (:work(:modify(it.id, BulletinId(2))), it.kind == new_jaws and not it.is_modified)
    }
    :strike_out(at) => {
      it = try modules.get(at)
      modules[at].is_modified = false
      (:work(:strike_out(it.id, BulletinId(2))), it.is_modified)
    }
    :scrap(at) => {
      it = try modules.get(at)
      if it.on is none { modules.remove(at) }
      (:delete(:module(it.id)), it.on is none)
    }
  }
}

test "any run of work agrees with a plain list, and can be restored from a backup" (
  steps: List<Step>,
) {
  var register = small_register(), modules = List<Plain>(), made = 0
  for step in steps {
    (change, is_accepted) = take_step(edit modules, edit made, step) else continue
    if is_accepted {
      expect make(edit register, change) succeeds
    } else {
      expect make(edit register, change) fails _
    }

    expect register.inventory.modules.size == modules.size
    for it in modules {
      module = register.inventory.modules[it.id]
      expect module.type_id == it.kind.id and module.machine == it.on.map(side => sides[side])
      expect module.modifications.size == Int(it.is_modified)
    }
  }

  expect read_backup(json.encode(register), day) == register
}

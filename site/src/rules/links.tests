import ./catalog { Model, ModuleType }
import ./fixtures {
  best_jaws, bulletin_for, day, kit_for, new_jaws, north, old_jaws, part_for, small_register,
}
import ./inventory { Modification }
import ./register { Customer, Machine, Site }

test "a record knows what still uses it" {
  register = small_register()
  expect Ref.site(north.site).user_in(register) == :machine(north.id)
  expect Ref.module_type(new_jaws.id).user_in(register) == :bulletin(BulletinId(1))
  expect Ref.module_type(best_jaws.id).user_in(register) is none
}

test "a register with a missing record, or one that would reuse an id, isn't sound" {
  register = small_register()
  expect is_sound(register)
  expect not is_sound(Register { ..register, customers: Map() })
  expect not is_sound(Register { ..register, models: Map() })
  expect not is_sound(Register { ..register, types: Map() })
  expect not is_sound(Register { ..register, next_id: 4 })
}

type Kind = customer | site | machine | bulletin | model | module_type | kit | part

// The small register, whose next id is 10, with one more record that's filed under `key`.
fn with_record(kind: Kind, key: Int, id: Int) -> Register {
  var it = small_register()
  match kind {
    :customer => it.customers[CustomerId(key)] = Customer { id: CustomerId(id), name: "" }
    :site => it.sites[SiteId(key)] = Site { id: SiteId(id), customer: CustomerId(1), name: "" }
    :machine => it.machines[MachineId(key)] = Machine { ..north, id: MachineId(id), serial: none }
    :bulletin => it.bulletins[BulletinId(key)] = bulletin_for(id, old_jaws, :modify)
    :model => it.models[ModelId(key)] = Model { id: ModelId(id), code: "", name: "" }
    :module_type => it.types[TypeId(key)] = ModuleType { ..old_jaws, id: TypeId(id), code: "" }
    :kit => it.kits[KitId(key)] = kit_for(id, [])
    :part => it.parts[PartId(key)] = part_for(id)
  }

  it
}

test "a record of any kind has to be filed under its own id, below the next one" {
  kind = Kind.all[each(0..Kind.all.size)]
  expect is_sound(with_record(kind, 9, 9))
  expect not is_sound(with_record(kind, 10, 10))
  expect not is_sound(with_record(kind, 11, 11))
  expect not is_sound(with_record(kind, 9, 8))
}

test "a bulletin is in use while a spare carries its modification" {
  var register = small_register()
  spare = register.inventory.add(new_jaws)
  expect Ref.bulletin(BulletinId(2)).user_in(register) is none
  register.inventory.modify(spare, Modification { bulletin: BulletinId(2), day })
  expect Ref.bulletin(BulletinId(2)).user_in(register) == :module(spare)
}

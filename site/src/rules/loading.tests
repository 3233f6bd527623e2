import ./bulletin { Serial }
import ./catalog { Model, Station }
import ./changes
import ./fixtures {
  bulletin_for, day, kit_for, new_jaws, north, old_jaws, part_for, small_register, south,
}
import ./ids { BulletinId, CustomerId, KitId, MachineId, ModelId, PartId, SiteId }
import ./register { Customer, Site }

const bagger = ModelId(2)

fn two_of_everything() -> Register {
  var it = small_register()
  it.customers[CustomerId(2)] = Customer { id: CustomerId(2), name: "Brezel" }
  it.sites[SiteId(2)] = Site { id: SiteId(2), customer: CustomerId(2), name: "Kiel" }
  it.models[bagger] = Model { id: bagger, code: "VB", name: "Bagger" }
  for id in 1..=2 {
    it.kits[KitId(id)] = kit_for(id, [])
    it.parts[PartId(id)] = part_for(id)
  }

  it
}

test "a backup may have unknown serial numbers, or one number on two models" {
  var it = two_of_everything()
  (serial, model) = each<(Serial?, ModelId)>((none, north.model), (north.serial, bagger))
  for id in [north.id, south.id] { it.machines[id].serial = serial }
  it.machines[south.id].model = model
  expect read_backup(json.encode(it), day) == it
}

test "a backup may have sites of one name for two customers" {
  var it = two_of_everything()
  it.sites[SiteId(2)].name = "ulm"
  expect read_backup(json.encode(it), day) == it
  expect it.site_names().values() == ["Ulm (Acme)", "ulm (Brezel)"]
}

test "a backup with something that the forms would refuse isn't restored" {
  var it = two_of_everything()
  match each(1..=9) {
    1 => it.machines[south.id].serial = north.serial
    2 => it.customers[CustomerId(2)].name = "ACME"
    3 => it.sites[SiteId(2)] = Site { id: SiteId(2), customer: CustomerId(1), name: "ulm" }
    4 => it.bulletins[BulletinId(2)].number = "sb-1"
    5 => it.models[bagger].code = "fw"
    6 => it.types[new_jaws.id].code = "sj-1"
    7 => it.kits[KitId(2)].number = "k-1"
    8 => it.parts[PartId(2)].number = "p-1"
    else => it.bulletins[BulletinId(1)].unless = [old_jaws.id]
  }

  expect read_backup(json.encode(it), day) is none

  // Someone who restored one like it in the past can still open their register, and mend it.
  expect read_register(json.encode(it)) == it
}

test "a backup that has run out of ids isn't restored" {
  expect read_backup(json.encode(Register { ..small_register(), next_id: Int.max_value() }), day)
    is none
}

test "any backup that's restored can take a new record and a new module" (drawn: Int) {
  (name, count) = each(("next_id", 10), ("last_id", 0))
  edited = each(drawn, 1_000_000_000, Int.max_value())
  text = json.encode(small_register()).replace("\"{name}\":{count}", "\"{name}\":{edited}")
  restored = read_backup(text, day) else {
    expect not (count <= edited <= 1_000_000_000)
    return
  }

  expect changes.apply(restored, :add(:part(part_for(restored.next_id))), day) succeeds
  expect changes.apply(restored, :work(:stock(old_jaws.id)), day) succeeds
}

test "in an older register or backup, a station with no module is not recorded, and nothing is decided" {
  older = `{"customers":[[1,{"id":1,"name":"Acme"}]],"sites":[[2,{"id":2,"customer":1,"name":"Ulm"}]],"machines":[[3,{"id":3,"site":2,"name":"North","model":4,"serial":150}]],"models":[[4,{"id":4,"code":"FW","name":"Wrapper"}]],"types":[[5,{"id":5,"code":"IF","name":"Chain","station":"infeed"}]],"inventory":{"modules":[{"id":1,"type_id":5,"station":"infeed","machine":3}],"last_id":1},"next_id":6}`
  register = each(read_register(older), read_backup(older, day)) else panic("it should open")
  expect Station.all.filter(it => register.is_recorded(MachineId(3), it)) == [Station.infeed]
  expect register.decisions.is_empty()
}

test "a backup can't have an empty station waiting for the next new machine" {
  var it = small_register()
  it.seen_empty.add((MachineId(it.next_id), :sealing))
  expect read_backup(json.encode(it), day) is none
}

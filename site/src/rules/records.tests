import ./fixtures { bulletin_for, kit_for, north, old_jaws, part_for, small_register, south }
import ./ids { CustomerId, ModelId, SiteId, TypeId }

test "machines of two models can share a serial number, until one is given the other's model" {
  var register = small_register()
  bagger = Model { id: ModelId(2), code: "VB", name: "Bagger" }
  namesake = Machine { ..south, model: bagger.id, serial: north.serial }
  save(edit register, :model(bagger))
  save(edit register, :machine(namesake))
  expect register.machines.values() == [north, namesake]
  expect save(edit register, :machine(Machine {
    ..namesake,
    model: north.model,
  })) fails Refusal.duplicate(_)
}

test "a serial number is taken even if its machine is at another site" {
  var register = small_register()
  save(edit register, :site(Site { id: SiteId(2), customer: CustomerId(1), name: "Kiel" }))
  moved = Machine { ..south, site: SiteId(2), serial: north.serial }
  expect save(edit register, :machine(moved)) fails Refusal.duplicate(_)
}

// One record of each kind that people know by a name, a number or a code.
fn records_called(name: Str, id: Int) -> List<(Ref, Record)> {
  bulletin = Bulletin { ..bulletin_for(id, old_jaws, :modify), number: name }
  (kit, part) = (Kit { ..kit_for(id, []), number: name }, Part { ..part_for(id), number: name })
  [
    (:customer(CustomerId(id)), :customer(Customer { id: CustomerId(id), name })),
    (:site(SiteId(id)), :site(Site { id: SiteId(id), customer: CustomerId(1), name })),
    (:bulletin(bulletin.id), :bulletin(bulletin)),
    (:model(ModelId(id)), :model(Model { id: ModelId(id), code: name, name: "" })),
    (:module_type(TypeId(id)), :module_type(ModuleType { ..old_jaws, id: TypeId(id), code: name })),
    (:kit(kit.id), :kit(kit)),
    (:part(part.id), :part(part)),
  ]
}

test "a name is one record's alone, in any case, until that record is deleted" {
  kind = each(0..7)
  (first_ref, first) = records_called("Öl 7", 10)[kind]
  (second_ref, second) = records_called("öL 7", 11)[kind]
  (third_ref, third) = records_called("Öl 8", 12)[kind]

  var register = small_register()
  for record in [first, first, third] { save(edit register, record) }
  expect save(edit register, second) fails Refusal.duplicate(_)

  delete(edit register, first_ref)
  save(edit register, second)
  expect [first_ref, second_ref, third_ref].map(ref => ref.name_in(register))
    == [none, "öL 7", "Öl 8"]
}

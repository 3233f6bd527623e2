const sealer = ModuleType { id: TypeId(1), code: "SJ-1", name: "Jaws", station: :sealing }
const drive = ModuleType { id: TypeId(2), code: "DR-1", name: "Motor", station: :drive }
const first = MachineId(1)
const second = MachineId(2)

test "a modification leaves with its module, and the module that it replaces goes to the store" {
  var inventory = Inventory()
  (modified, plain, motor) = (inventory.add(sealer), inventory.add(sealer), inventory.add(drive))
  inventory.fit(modified, first)
  inventory.fit(plain, second)
  inventory.fit(motor, second)
  inventory.modify(modified, Modification { bulletin: BulletinId(7), day: time.date(Clock.now()) })

  inventory.fit(modified, second)

  expect inventory.fitted_to(first).is_empty()
  expect inventory.fitted_to(second).map(module => module.id) == [modified, motor]
  expect inventory.modules[modified].is_modified_for(BulletinId(7))
  expect inventory.modules[plain] == Module { id: plain, type_id: sealer.id, station: :sealing }
}

test "a scrapped module's tag isn't given out again" {
  var inventory = Inventory()
  scrapped = inventory.add(sealer)
  inventory.scrap(scrapped)
  added = inventory.add(sealer)
  expect inventory.modules[added].tag() == "M-0002"
}

test "saved text with two modules at one station isn't loaded" {
  var inventory = Inventory()
  for machine in [first, second] {
    added = inventory.add(sealer)
    inventory.fit(added, machine)
  }

  saved = json.encode(inventory)
  expect json.try_decode<Inventory>(saved) == inventory
  expect json.try_decode<Inventory>(saved.replace(`"machine":2`, `"machine":1`)) is none
}

test "saved text in which two modules have one tag, or soon would, isn't loaded" {
  (ids, last_id, is_loaded) = each(([1, 2], 2, true), ([1, 1], 2, false), ([1, 2], 1, false))
  modules = ids.map(id => Module { id: ModuleId(id), type_id: sealer.id, station: :sealing })
  saved = json.encode(SavedInventory { modules, last_id })
  expect (json.try_decode<Inventory>(saved) is not none) == is_loaded
}

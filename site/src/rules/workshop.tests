import ./fixtures { day, new_jaws, north, old_jaws, small_register, south }

const first = ModuleId(1)
const second = ModuleId(2)

// North has new jaws, which have been modified, and South has old ones.
fn fitted_register() -> Register {
  var register = small_register()
  _ = carry_out(edit register, :fit_new(new_jaws.id, north.id, none), day)
  _ = carry_out(edit register, :fit_new(old_jaws.id, south.id, none), day)
  _ = carry_out(edit register, :modify(first, BulletinId(2)), day)
  register
}

test "a move is logged on both machines" {
  var register = fitted_register()
  entries = carry_out(edit register, :fit(first, south.id, second), day)
  expect entries.map(entry => entry.machine) == [south.id, north.id]
  expect entries.map(entry => entry.text) == [
    "Fitted SJ-2 (M-0001) to South at Ulm. SJ-1 (M-0002) went to the store.",
    "Gave SJ-2 (M-0001) to South at Ulm.",
  ]
}

test "work that's already on record is refused" {
  var register = fitted_register()
  repeated = each(
    Operation.fit(first, north.id, none),
    Operation.modify(first, BulletinId(2)),
    Operation.take_off(first, south.id),
    Operation.strike_out(second, BulletinId(2)),
  )
  expect carry_out(edit register, repeated, day) fails Refusal.already_done
  expect register == fitted_register()
}

test "a swap can't be recorded as a modification, and nor can another type's bulletin" {
  var register = fitted_register()
  work = Operation.modify(second, BulletinId(each(1, 2)))
  expect carry_out(edit register, work, day) fails Refusal.unsuited_bulletin
}

test "striking out one modification leaves the others" {
  var register = fitted_register()
  register.inventory.modify(first, Modification { bulletin: BulletinId(9), day })
  _ = carry_out(edit register, :strike_out(first, BulletinId(2)), day)
  expect find(register, first).modifications.map(made => made.bulletin) == [BulletinId(9)]
}

test "a station takes a finding just while it isn't recorded, and a swap just once it is" {
  var register = Register { ..small_register(), seen_empty: Set() }
  findings = [Operation.found(old_jaws.id, north.id), Operation.found_empty(:sealing, north.id)]
  expect carry_out(
    edit register,
    :fit_new(new_jaws.id, north.id, none),
    day,
  ) fails Refusal.changed_since_opened

  _ = carry_out(edit register, findings[each(0, 1)], day)
  expect carry_out(edit register, findings[each(0, 1)], day) fails Refusal.changed_since_opened

  found = register.module_at(north.id, :sealing)?.id
  expect carry_out(edit register, :fit_new(new_jaws.id, north.id, found), day) succeeds
}

test "a station whose module is taken off or given away is empty" {
  var register = Register { ..fitted_register(), seen_empty: Set() }
  _ = carry_out(
    edit register,
    each(Operation.take_off(first, north.id), Operation.fit(first, south.id, second)),
    day,
  )
  expect register.module_at(north.id, :sealing) is none
  expect Station.all.filter(it => register.is_recorded(north.id, it)) == [Station.sealing]
}

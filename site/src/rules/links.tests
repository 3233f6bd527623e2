import ./fixtures { best_jaws, new_jaws, north, small_register }

test "a record knows what still uses it" {
  register = small_register()
  expect Ref.site(north.site).user_in(register) == :machine(north.id)
  expect Ref.module_type(new_jaws.id).user_in(register) == :bulletin(BulletinId(1))
  expect Ref.module_type(best_jaws.id).user_in(register) is none
}

test "a register with a missing record, or one that would reuse an id, isn't sound" {
  register = small_register()
  expect is_sound(register)
  expect not is_sound(Register { ..register, customers: Map() })
  expect not is_sound(Register { ..register, models: Map() })
  expect not is_sound(Register { ..register, types: Map() })
  expect not is_sound(Register { ..register, next_id: 4 })
}

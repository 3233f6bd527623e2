import ./catalog { Station }
import ./decision { Stance }
import ./fixtures { day, days_on, decided, new_jaws, north, old_jaws, small_register, south }
import ./ids { BulletinId, ModuleId }
import ./jobs { Job }
import ./register { Machine }

// North has old jaws, and South has new ones and no record of its drive. New jaws are in the store.
const worn = ModuleId(1)
const fitted = ModuleId(2)
const spare = ModuleId(3)
const swap_job = Job { machine: north.id, work: :swap(old_jaws.id, new_jaws.id) }
const swap_jaws = Change.work(:fit_new(new_jaws.id, north.id, worn))
const modify_spare = Change.work(:modify(spare, BulletinId(2)))
const decline = Change.decide(swap_job, decided(:declined))

fn after(start: Register, steps: [Change]) -> Register {
  var register = start
  for change in steps { register = apply(register, change, day).register }

  register
}

// Whether a form that opened after `earlier` can save `own`, once another tab has saved `theirs`.
fn is_accepted(theirs: [Change], own: Change, earlier: [Change] = []) -> Bool {
  var start = after(small_register(), [
    :work(:fit_new(old_jaws.id, north.id, none)),
    :work(:fit_new(new_jaws.id, south.id, none)),
    :work(:stock(new_jaws.id)),
  ])
  start.seen_empty.swap_remove((south.id, Station.drive))
  seen = after(start, earlier)
  before = after(seen, theirs)
  expect apply(before, own, day) succeeds
  _ = apply_since(seen, before, own, day) catch _ { return false }
  true
}

test "work that another tab has recorded isn't deleted with its machine or its module" {
  expect not is_accepted([swap_jaws], :delete(:machine(north.id)))
  expect not is_accepted([:work(:found_empty(:drive, south.id))], :delete(:machine(south.id)))
  expect not is_accepted([modify_spare], :delete(:module(spare)))
  expect is_accepted([swap_jaws, modify_spare], :delete(:machine(south.id)))
}

test "a modification isn't struck out once another tab has recorded it afresh" {
  strike_out = Change.work(:strike_out(spare, BulletinId(2)))
  seen = after(small_register(), List.filled(3, :work(:stock(new_jaws.id))) + [modify_spare])
  before = apply(after(seen, [strike_out]), modify_spare, days_on(-1)).register
  expect apply_since(seen, before, strike_out, day) fails Refusal.changed_since_opened
}

test "a module can be fitted that another tab has just modified, or put in the store" {
  expect is_accepted([modify_spare], :work(:fit(spare, north.id, worn)))
  expect is_accepted([:work(:stock(new_jaws.id))], :work(:fit(ModuleId(4), north.id, worn)))
  expect is_accepted([:work(:take_off(fitted, south.id))], :work(:fit(fitted, north.id, worn)))
}

test "a modification is recorded on its module, though another tab has moved that" {
  expect is_accepted([:work(:fit(spare, south.id, fitted))], :work(:modify(fitted, BulletinId(2))))
}

test "a decision replaces only the one that its form opened with" {
  put_off = Change.decide(swap_job, decided(Stance.put_off(days_on(9))))
  expect is_accepted([], put_off, earlier: [decline])
  expect not is_accepted([:take_back(swap_job)], put_off, earlier: [decline])
}

test "another tab's decision doesn't stop the work from being recorded, or the machine edited" {
  expect is_accepted([decline], swap_jaws)
  expect is_accepted([decline], :update(:machine(Machine { ..north, serial: 7 })))
}

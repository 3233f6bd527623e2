// Reading a register from this browser's storage, or from a backup that anyone may have edited.
import json
import time
import ./links { is_sound }
import ./recorded_decisions
import ./records
import ./register { Register }

pub fn read_register(text: Str) -> Register? {
  claim if result is some(register) {
    is_sound(register) and recorded_decisions.keeps_the_limits(register)
  }

  loaded = try json.try_decode<Register>(text)
  if is_sound(loaded) and recorded_decisions.are_allowed(loaded) { loaded } else { none }
}

// No amount of use takes a counter this high, or from here to where it would overflow.
const max_counter = Int.max_value() / 2

pub fn read_backup(text: Str, today: time.Date) -> Register? {
  claim if result is some(register) { is_sound(register) and records.has_distinct_sites(register) }
  claim if result is some(register) { recorded_decisions.keeps_the_limits(register) }

  loaded = try read_register(text)
  if max(loaded.next_id, loaded.inventory.ids_used()) > max_counter { return none }
  if records.could_be_typed_in(loaded) and recorded_decisions.are_current(loaded, today) {
    loaded
  } else {
    none
  }
}

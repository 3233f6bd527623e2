// The one path by which a register changes.
import time
import ./catalog { Station }
import ./decision { Decision }
import ./history { Entry, are_shifts_between, shifts_between }
import ./ids { MachineId, TypeId }
import ./jobs { Job }
import ./links { Ref, is_filed_by_id, is_sound }
import ./new_machine { is_equipped }
import ./recorded_decisions { Subject, is_part_of, keeps_the_limits, outlasts }
import ./records { Record }
import ./refusal { Refusal }
import ./register { Machine, Register }
import ./workshop { Operation, covers_changes }

pub type Change =
  | work(Operation)
  | add(Record)
  | update(Record)
  | add_machine(Machine, modules: List<TypeId>, empty: List<Station>)
  | delete(Ref)
  | decide(Job, Decision)
  | take_back(Job)

// `entries` are the ones that the change added to the register's history.
pub data Outcome { register: Register, entries: List<Entry> }

// The entry says just what happened to its machine's bulletins.
spec fn reports_shifts(entry: Entry, before: Register, after: Register) -> Bool {
  if entry.machine is some(id) {
    before.machines.get(id) is some(was)
      and after.machines.get(id) is some(now)
      and are_shifts_between(
        entry.shifts,
        before.build_of(was),
        after.build_of(now),
        after.bulletins.values(),
      )
  }
}

spec fn Change.writes(self, record: Record) -> Bool {
  match self {
    :add(it) | :update(it) => record == it
    :add_machine(it, _, _) => record == :machine(it)
    else => false
  }
}

spec fn Change.gives_up(self, record: Record) -> Bool {
  match self {
    :update(it) => it.ref() == record.ref()
    :delete(ref) => ref == record.ref()
    else => false
  }
}

spec fn decision_after(subject: Subject, change: Change, before: Register) -> Decision? {
  match change {
    :decide(job, decision) if is_part_of(subject, job, before) => decision
    :take_back(job) if is_part_of(subject, job, before) => none
    else => before.decisions.get(subject)
  }
}

// Works on a copy, so a refusal changes nothing, and a form can show the outcome before it's saved.
pub fn apply(before: Register, change: Change, day: time.Date) -> Outcome {
  claim if succeeds { is_sound(result.register) }
  claim if is_sound(before) and change is :work(operation) {
    succeeds == workshop.is_possible(operation, before)
  }

  // What was typed is saved. No record is lost but one that was deleted or edited.
  claim if succeeds and is_filed_by_id(before) {
    every record: Record {
      record.is_in(result.register)
        == (change.writes(record) or (record.is_in(before) and not change.gives_up(record)))
    }
  }

  // An edit doesn't bring back a record that has gone.
  claim if succeeds and change is :update(edited) { edited.ref().is_in(before) }

  // Only recording a modification, or striking one out, changes what any module has had done.
  claim if succeeds and change is not (:work(:modify(_, _)) | :work(:strike_out(_, _))) {
    every id, module in before.inventory.modules {
      if result.register.inventory.modules.get(id) is some(kept) {
        kept.modifications == module.modifications
      } else {
        change is :delete(_)
      }
    }
  }

  // Those two change just that modification, on just that module.
  claim if succeeds and change is :work(operation) {
    every id, module in before.inventory.modules {
      result.register.inventory.modules.get(id) is some(kept)
        and kept.modifications == workshop.modifications_after(operation, day, module)
        and kept.machine == workshop.place_after(operation, before, module)
    }
  }

  claim if succeeds {
    every id, module in result.register.inventory.modules {
      before.inventory.modules.has(id) or module.modifications.is_empty()
    }
  }

  claim if succeeds and is_filed_by_id(before) and change is :work(operation) {
    workshop.adds_as_asked(operation, before.inventory, result.register.inventory)
  }

  // A new machine has new modules of just the types that were chosen, and takes none from
  // elsewhere.
  claim if succeeds and is_sound(before) and change is :add_machine(machine, types, _) {
    is_equipped(machine.id, types, before.inventory, result.register.inventory)
  }

  // Editing a record moves no module. Deleting one scraps just that spare, or that machine's own.
  claim if succeeds and change is :add(_) | :update(_) {
    result.register.inventory == before.inventory
  }

  claim if succeeds and change is :delete(ref) {
    every id, module in before.inventory.modules {
      result.register.inventory.modules.get(id)
        == if records.goes_with(module, ref) { none } else { some(module) }
    }
  }

  // A station counts as empty just when somebody has seen it so.
  claim if succeeds and change is :work(operation) {
    workshop.notes_empty_stations(operation, before, result.register)
  }

  claim if succeeds and change is not :work(_) {
    every place: (MachineId, Station) {
      result.register.seen_empty.has(place)
        == ((before.seen_empty.has(place) and change != :delete(:machine(place.0)))
          or (change is :add_machine(it, _, empty) and it.id == place.0 and empty.has(place.1)))
    }
  }

  // No customer comes to have two sites of one name.
  claim if succeeds and records.has_distinct_sites(before) {
    records.has_distinct_sites(result.register)
  }

  // A decision is made or taken back only as asked, and any change may end it for good.
  claim if succeeds and is_filed_by_id(before) {
    every subject: Subject {
      result.register.decisions.get(subject)
        == if outlasts(subject, before, result.register) {
          decision_after(subject, change, before)
        } else {
          none
        }
    }
  }

  claim if is_sound(before) and change is :decide(job, decision) {
    succeeds == recorded_decisions.can_be_made(decision, job, before, day)
  }

  // No change leaves safety work declined, or put off for too long.
  claim if succeeds and is_filed_by_id(before) and keeps_the_limits(before) {
    keeps_the_limits(result.register)
  }

  // Deciding is logged, and touches nothing that a machine is judged by.
  claim if succeeds and change is :decide(job, _) | :take_back(job) {
    result.entries.size == 1
      and result.entries[0].machine == job.machine
      and identical(result.register, Register {
        ..before,
        decisions: result.register.decisions,
        history: result.register.history,
      })
  }

  // Work is reported for each machine that it touches, even one that only gives a module away.
  claim if succeeds and change is :work(_) {
    covers_changes(result.entries, before.inventory, result.register.inventory)
      and covers_changes(result.entries, result.register.inventory, before.inventory)
  }

  claim if succeeds {
    every entry in result.entries { reports_shifts(entry, before, result.register) }
  }

  claim if succeeds { result.register.history == before.history + result.entries }

  var register = before, entries = List<Entry>()
  match change {
    :work(operation) => entries = workshop.carry_out(edit register, operation, day)
    :add(record) => add(edit register, record)
    :update(record) => entries = update(edit register, record, day)
    :add_machine(machine, types, empty) => {
      add(edit register, :machine(machine))
      new_machine.fit_modules(edit register, machine.id, types, day)
      new_machine.note_empty(edit register, machine.id, empty, day)
    }
    :delete(ref) => records.delete(edit register, ref)
    :decide(job, decision) =>
      entries.push(recorded_decisions.decide(edit register, job, decision, day))
    :take_back(job) => entries.push(recorded_decisions.take_back(edit register, job, day))
  }

  register.decisions = recorded_decisions.lasting(before, register)
  if not is_sound(register) { fail Refusal.missing_record }
  for edit entry in entries { note_shifts(edit entry, before, register) }
  register.history += entries
  Outcome { register, entries }
}

fn add(edit register: Register, record: Record) {
  if record.ref().is_in(register) { fail Refusal.changed_since_opened }
  records.save(edit register, record)
}

// Of all edits, only a new serial number is logged.
fn update(edit register: Register, record: Record, day: time.Date) -> List<Entry> {
  if not record.ref().is_in(register) { fail Refusal.changed_since_opened }
  entry = if record is :machine(machine) { serial_entry(register, machine, day) } else { none }
  records.save(edit register, record)
  if entry is some(it) { [it] } else { [] }
}

fn serial_entry(before: Register, machine: Machine, day: time.Date) -> Entry? {
  if (try before.machines.get(machine.id)).serial == machine.serial { return none }
  serial = machine.serial.map(number => "{number}") else "unknown"
  Entry { day, machine: machine.id, modules: [], text: "Recorded the serial number as {serial}." }
}

fn note_shifts(edit entry: Entry, before: Register, after: Register) {
  claim entry.machine == old entry.machine and reports_shifts(entry, before, after)

  id = entry.machine else return
  (was, now) = (before.build_of(before.machines[id]), after.build_of(after.machines[id]))
  entry.shifts = shifts_between(was, now, after.bulletins_by_urgency())
}

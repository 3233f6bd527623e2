// The one path by which a register changes.
import time
import ./catalog { Station }
import ./decision { Decision }
import ./history { Entry, are_shifts_between, shifts_between }
import ./ids { MachineId, TypeId }
import ./inventory { Inventory }
import ./jobs { Job }
import ./links { Ref, is_filed_by_id, is_sound }
import ./new_machine { is_equipped }
import ./recorded_decisions { Subject, is_part_of, keeps_the_limits, outlasts }
import ./records { Record, has_distinct_sites }
import ./refusal { Refusal }
import ./register { Machine, Register }
import ./workshop { Operation }

pub type Change =
  | work(Operation)
  | add(Record)
  | update(Record)
  | add_machine(Machine, modules: List<TypeId>, empty: List<Station>)
  | delete(Ref)
  | decide(Job, Decision)
  | take_back(Job)

// `entries` are the ones that the change added to the register's history.
pub data Outcome { register: Register, entries: List<Entry> }

// The entry says just what happened to its machine's bulletins.
spec fn reports_shifts(entry: Entry, before: Register, after: Register) -> Bool {
  if entry.machine is some(id) {
    before.machines.get(id) is some(was)
      and after.machines.get(id) is some(now)
      and are_shifts_between(
        entry.shifts,
        before.build_of(was),
        after.build_of(now),
        after.bulletins.values(),
      )
  }
}

spec fn Change.writes(self, record: Record) -> Bool {
  match self {
    :add(it) | :update(it) => record == it
    :add_machine(it, _, _) => record == :machine(it)
    else => false
  }
}

spec fn Change.gives_up(self, record: Record) -> Bool {
  match self {
    :update(it) => it.ref() == record.ref()
    :delete(ref) => ref == record.ref()
    else => false
  }
}

spec fn saves_as_asked(change: Change, before: Register, after: Register) -> Bool {
  every record: Record {
    record.is_in(after)
      == (change.writes(record) or (record.is_in(before) and not change.gives_up(record)))
  }
}

// Each module still has what it had done, unless it has been deleted.
spec fn keeps_modifications(change: Change, before: Inventory, after: Inventory) -> Bool {
  every id, module in before.modules {
    if after.modules.get(id) is some(kept) {
      kept.modifications == module.modifications
    } else {
      change is :delete(_)
    }
  }
}

// Deleting scraps just that spare, or that machine's own modules.
spec fn scraps_as_asked(deleted: Ref, before: Inventory, after: Inventory) -> Bool {
  every id, module in before.modules {
    after.modules.get(id) == if records.goes_with(module, deleted) { none } else { some(module) }
  }
}

spec fn notes_empty_as_asked(change: Change, before: Register, after: Register) -> Bool {
  if change is :work(operation) {
    return workshop.notes_empty_stations(operation, before, after)
  }

  every place: (MachineId, Station) {
    after.seen_empty.has(place)
      == ((before.seen_empty.has(place) and change != :delete(:machine(place.0)))
        or (change is :add_machine(it, _, empty) and it.id == place.0 and empty.has(place.1)))
  }
}

spec fn decision_after(subject: Subject, change: Change, before: Register) -> Decision? {
  match change {
    :decide(job, decision) if is_part_of(subject, job, before) => decision
    :take_back(job) if is_part_of(subject, job, before) => none
    else => before.decisions.get(subject)
  }
}

// A decision is made or taken back only as asked, and any change may end it for good.
spec fn decides_as_asked(change: Change, before: Register, after: Register) -> Bool {
  every subject: Subject {
    after.decisions.get(subject)
      == if outlasts(subject, before, after) {
        decision_after(subject, change, before)
      } else {
        none
      }
  }
}

// Works on a copy, so a refusal changes nothing, and a form can show the outcome before it's saved.
pub fn apply(before: Register, change: Change, day: time.Date) -> Outcome {
  spec after = result.register

  // Records: they fit together, what was typed is saved, and none is lost unless it's deleted or
  // edited. An edit doesn't bring back one that has gone.
  claim if succeeds { is_sound(after) }
  claim if succeeds and is_filed_by_id(before) { saves_as_asked(change, before, after) }
  claim if succeeds and change is :update(edited) { edited.ref().is_in(before) }
  claim if succeeds and has_distinct_sites(before) { has_distinct_sites(after) }

  // Modules: they come, go and move just as asked, and no work that's possible is refused.
  claim if is_sound(before) and change is :work(operation) {
    succeeds == workshop.is_possible(operation, before)
  }

  claim if succeeds and change is :work(operation) {
    workshop.leaves_as_asked(operation, day, before, after.inventory)
  }

  claim if succeeds and is_filed_by_id(before) and change is :work(operation) {
    workshop.adds_as_asked(operation, before.inventory, after.inventory)
  }

  claim if succeeds and is_sound(before) and change is :add_machine(machine, types, _) {
    is_equipped(machine.id, types, before.inventory, after.inventory)
  }

  claim if succeeds and change is :add(_) | :update(_) { after.inventory == before.inventory }
  claim if succeeds and change is :delete(ref) {
    scraps_as_asked(ref, before.inventory, after.inventory)
  }

  // Modifications: only recording one or striking one out changes any, and a new module has none.
  claim if succeeds and change is not (:work(:modify(_, _)) | :work(:strike_out(_, _))) {
    keeps_modifications(change, before.inventory, after.inventory)
  }

  claim if succeeds {
    workshop.adds_only_unmodified(before.inventory, after.inventory)
  }

  // Stations: one counts as empty just when somebody has seen it so.
  claim if succeeds { notes_empty_as_asked(change, before, after) }

  // Decisions: just the proper ones are accepted, and no change leaves safety work declined, or put
  // off for too long. Deciding touches nothing that a machine is judged by.
  claim if is_sound(before) and change is :decide(job, decision) {
    succeeds == recorded_decisions.can_be_made(decision, job, before, day)
  }

  claim if succeeds and is_filed_by_id(before) { decides_as_asked(change, before, after) }
  claim if succeeds and is_filed_by_id(before) and keeps_the_limits(before) {
    keeps_the_limits(after)
  }

  claim if succeeds and change is :decide(_, _) | :take_back(_) {
    identical(after, Register { ..before, decisions: after.decisions, history: after.history })
  }

  // History: work and decisions are logged with what they open and close, and nothing is rewritten.
  claim if succeeds and change is :work(_) {
    workshop.logs_each_machine(result.entries, before.inventory, after.inventory)
  }

  claim if succeeds and change is :decide(job, _) | :take_back(job) {
    result.entries.size == 1 and result.entries[0].machine == job.machine
  }

  claim if succeeds {
    every entry in result.entries { reports_shifts(entry, before, after) }
  }

  claim if succeeds { after.history == before.history + result.entries }

  var register = before, entries = List<Entry>()
  match change {
    :work(operation) => entries = workshop.carry_out(edit register, operation, day)
    :add(record) => add(edit register, record)
    :update(record) => entries = update(edit register, record, day)
    :add_machine(machine, types, empty) => {
      add(edit register, :machine(machine))
      new_machine.equip(edit register, machine.id, types, empty, day)
    }
    :delete(ref) => records.delete(edit register, ref)
    :decide(job, decision) =>
      entries.push(recorded_decisions.decide(edit register, job, decision, day))
    :take_back(job) => entries.push(recorded_decisions.take_back(edit register, job, day))
  }

  register.decisions = recorded_decisions.lasting(before, register)
  if not is_sound(register) { fail Refusal.missing_record }
  for edit entry in entries { note_shifts(edit entry, before, register) }
  register.history += entries
  Outcome { register, entries }
}

fn add(edit register: Register, record: Record) {
  if record.ref().is_in(register) { fail Refusal.changed_since_opened }
  records.save(edit register, record)
}

// Of all edits, only a new serial number is logged.
fn update(edit register: Register, record: Record, day: time.Date) -> List<Entry> {
  if not record.ref().is_in(register) { fail Refusal.changed_since_opened }
  entry = if record is :machine(machine) { serial_entry(register, machine, day) } else { none }
  records.save(edit register, record)
  if entry is some(it) { [it] } else { [] }
}

fn serial_entry(before: Register, machine: Machine, day: time.Date) -> Entry? {
  if (try before.machines.get(machine.id)).serial == machine.serial { return none }
  serial = machine.serial.map(number => "{number}") else "unknown"
  Entry { day, machine: machine.id, modules: [], text: "Recorded the serial number as {serial}." }
}

fn note_shifts(edit entry: Entry, before: Register, after: Register) {
  claim entry.machine == old entry.machine and reports_shifts(entry, before, after)

  id = entry.machine else return
  (was, now) = (before.build_of(before.machines[id]), after.build_of(after.machines[id]))
  entry.shifts = shifts_between(was, now, after.bulletins_by_urgency())
}

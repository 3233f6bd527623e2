// Compares whole trips with a plain model, which is written from README.md and calls no rule.
import random { Rng }
import ./bulletin { Bulletin, Serial, SerialRange }
import ./catalog { ModuleType, Station }
import ./decision { Decision, Stance }
import ./fixtures { bulletin_for, day, days_on, decided, kit_for, part_for, with_rivals }
import ./ids { MachineId, ModelId, ModuleId, TypeId }
import ./inventory { Modification, Module }
import ./jobs { Need }
import ./register { Machine }
import ./roll { roll_for_trip }
import ./survey { survey_of }

// There's little of everything, so that bulletins often overlap, compete and lead to each other.
const top_serial = 4
const stations = 3
const types_per_station = 3

fn type_at(station: Int, version: Int) -> ModuleType {
  id = TypeId(station * types_per_station + version)
  ModuleType { id, code: "", name: "", station: Station.all[station] }
}

fn draw_type(edit rng: Rng, station: Int) -> ModuleType {
  type_at(station % stations, rng.below(types_per_station))
}

fn draw_bulletin(edit rng: Rng, id: Int) -> Bulletin {
  station = rng.below(stations)
  (target, replacement) = (draw_type(edit rng, station), draw_type(edit rng, station))
  var it = bulletin_for(
    id,
    target,
    if replacement == target { :modify } else { :swap(replacement.id) },
    kits: List.filled_by(rng.below(4), _ => rng.below(3)),
  )
  for _ in 0..rng.below(3) {
    first = rng.below(top_serial)
    last: Serial? = if rng.chance(0.3) { none } else { first + rng.below(top_serial - first) }
    it.serials.push(SerialRange { first, last })
  }

  if rng.chance(0.3) { it.together_with.push(draw_type(edit rng, station + 1).id) }
  for _ in 0..rng.below(3) { it.unless.push(draw_type(edit rng, station + 2).id) }
  if rng.chance(0.2) { it.models.push(ModelId(rng.below(2))) }
  it.is_withdrawn = rng.chance(0.1)
  it
}

fn draw_machine(edit rng: Rng, edit register: Register, id: MachineId) {
  serial: Serial? = if rng.chance(0.5) { none } else { rng.below(top_serial + 1) }
  (site, model) = (SiteId(rng.below(2)), ModelId(rng.below(2)))
  register.machines[id] = Machine { id, site, name: "", model, serial }
  for station in 0..stations {
    module_type = draw_type(edit rng, station)
    module = register.inventory.add(module_type)
    if rng.chance(0.9) {
      register.inventory.fit(module, id)
    } else {
      register.seen_empty.add((id, module_type.station))
    }

    for bulletin, it in register.bulletins {
      if it.target == module_type.id and rng.chance(0.3) {
        register.inventory.modify(module, Modification { bulletin, day })
      }
    }
  }
}

fn draw_register(seed: Int) -> Register {
  var rng = random.new(seed), register = Register()
  for station in 0..stations {
    for version in 0..types_per_station {
      it = type_at(station, version)
      register.types[it.id] = it
    }
  }

  for id in reverse 0..3 {
    part = part_for(id)
    kit = kit_for(id, List.filled_by(rng.below(4), _ => (rng.below(3), 1 + rng.below(9))))
    register.parts[part.id] = part
    register.kits[kit.id] = kit
  }

  for id in 0..rng.below(25) {
    bulletin = draw_bulletin(edit rng, id)
    register.bulletins[bulletin.id] = bulletin
  }

  for id in 0..rng.below(9) { draw_machine(edit rng, edit register, MachineId(id)) }

  register
}

fn applies(it: Bulletin, model: ModelId, serial: Int, modules: [Module]) -> Bool {
  types = modules.map(module => module.type_id)
  target = modules.first_where(module => module.type_id == it.target) else return false
  is_done = it.remedy == :modify and target.modifications.any(made => made.bulletin == it.id)
  is_in_range = it.serials.any(range => range.first <= serial <= (range.last else top_serial))
  not it.is_withdrawn
    and not is_done
    and (it.models.is_empty() or it.models.has(model))
    and (it.serials.is_empty() or is_in_range)
    and it.together_with.all(id => types.has(id))
    and not it.unless.any(id => types.has(id))
}

// An engineer makes the swaps on her list, looks for what has opened, and makes a new list. This is
// every bulletin that she could meet, whichever she picks of two swaps for one module.
data Visit { modules: List<Module>, listed: List<Bulletin> = [], met: List<Bulletin> = [] }

fn could_meet(
  bulletins: [Bulletin],
  model: ModelId,
  serial: Int,
  modules: [Module],
) -> List<Bulletin> {
  var visits: List<Visit> = [Visit { modules }], met = List<Bulletin>()
  loop {
    visit = visits.pop() else return met
    if visit.listed.first_where(it => it.remedy != :modify) is some(next) {
      for it in visit.listed.filter(other => other.target == next.target) {
        if it.remedy is :swap(type_id) { visits.push(swapped(visit, it.target, type_id)) }
      }
    } else {
      listed =
        bulletins.filter(it => not visit.met.has(it) and applies(it, model, serial, visit.modules))
      met += listed
      if not listed.is_empty() {
        visits.push(Visit { ..visit, met: visit.met + listed, listed })
      }
    }
  }
}

fn swapped(visit: Visit, from: TypeId, type_id: TypeId) -> Visit {
  modules = visit.modules.map(it => if it.type_id == from {
    Module { ..it, type_id, modifications: [] }
  } else {
    it
  })

  Visit { ..visit, modules, listed: visit.listed.filter(it => it.target != from) }
}

data Wanted { job: Text, bulletin: Bulletin, need: Need }

fn job_name(machine: MachineId, it: Bulletin) -> Text {
  :swap(to) = it.remedy else return "{Int(machine)}: {it.number}"
  "{Int(machine)}: {Int(it.target)} to {Int(to)}"
}

// The modules that a machine would have, for each thing that each unrecorded station could hold.
fn possible_modules(register: Register, machine: MachineId) -> List<List<Module>> {
  fitted = register.inventory.modules.values().filter(it => it.machine == machine)
  var all: List<List<Module>> = [fitted]
  for station in Station.all {
    if fitted.any(it => it.station == station) or register.seen_empty.has((machine, station)) {
      continue
    }

    without = copy all
    for type_id, it in register.types {
      found = Module { id: ModuleId(0), type_id, station }
      if it.station == station { all += without.map(modules => modules + [found]) }
    }
  }

  all
}

// `listed` may have follow-ups too many, but only if a swap names an unrecorded station's type.
fn wanted_on(
  register: Register,
  machine: Machine,
  bulletins: [Bulletin],
  listed: [Bulletin],
) -> List<Wanted> {
  model = machine.model
  fillings = possible_modules(register, machine.id)
  serials = List.filled_by(top_serial + 1, it => it).filter(it => it == (machine.serial else it))
  cases = serials.flat_map(serial => fillings.map(modules => (serial, copy modules)))
  var met = cases.flat_map(((serial, modules)) => could_meet(bulletins, model, serial, modules))
  unrecorded_types = fillings.flat_map(modules => modules[fillings[0].size..].map(it => it.type_id))
  swaps = met.filter(it => it.remedy != :modify)
  if swaps.any(
    it => (it.together_with + it.unless + [it.target]).any(id => unrecorded_types.has(id))
  ) {
    met.extend(listed)
  }

  bulletins.filter(it => met.has(it)).map(bulletin => {
    opening = cases.count(((serial, modules)) => applies(bulletin, model, serial, modules))
    need: Need = if opening == 0 {
      :follow_up
    } else if opening < cases.size or (machine.serial is none and not bulletin.serials.is_empty()) {
      :if_confirmed
    } else {
      :due
    }

    Wanted { job: job_name(machine.id, bulletin), bulletin, need }
  })
}

// Lays the kits out one at a time, the surest first, and skips one that its job already has.
fn lay_out(register: Register, wanted: [Wanted]) -> List<Text> {
  var things = List<Text>(), packed = Set<Text>()
  for it in wanted.sorted_by(other => Int(other.need)) {
    for kit in it.bulletin.kits.map(id => register.kits[id]) {
      if not packed.add("{it.job} {kit.number}") { continue }
      things.push("{kit.number} {kit.name} {it.need.name}")
      for line in kit.lines {
        part = register.parts[line.part]
        things += List.filled(line.quantity, "{part.number} {part.name} {it.need.name}")
      }
    }
  }

  things.sorted()
}

fn one_by_one(line: Line) -> List<Text> {
  List.filled(line.tally.due, "{line.number} {line.name} due")
    + List.filled(line.tally.follow_up, "{line.number} {line.name} follow_up")
    + List.filled(line.tally.if_confirmed, "{line.number} {line.name} if_confirmed")
}

fn is_off(register: Register, machine: MachineId, it: Bulletin) -> Bool {
  match register.decisions.get((machine, it.id))?.stance {
    some(:declined) => true
    some(:put_off(until)) => until > day
    none => false
  }
}

// The work that's planned for one machine, and the work that's listed apart.
fn split_work(
  register: Register,
  machine: Machine,
  listed: [Bulletin],
) -> (List<Wanted>, List<Wanted>) {
  off = register.bulletins.values().filter(it => is_off(register, machine.id, it))
  others = register.bulletins.values().filter(it => not off.has(it))
  planned = wanted_on(register, machine, others, listed)
  var wanted = copy planned, apart = List<Wanted>()
  for it in wanted_on(register, machine, off, []) {
    if planned.filter(other => other.job == it.job).map(other => Int(other.need)).min()
        is some(surest) {
      wanted.push(Wanted { ..it, need: Need.all[max(surest, Int(it.need))] })
    } else {
      apart.push(it)
    }
  }

  (wanted, apart)
}

fn compare_cards(cards: [JobCard], wanted: [Wanted]) {
  expect cards.size == Set.of(wanted.map(it => it.job)).size
  for card in cards {
    sharing = wanted.filter(it => it.job == job_name(card.job.machine, card.bulletins[0]))
    expect card.bulletins.sorted_by(it => Int(it.id))
      == sharing.map(it => it.bulletin).sorted_by(it => Int(it.id))
    expect sharing.min_by(it => Int(it.need))?.need == card.need
  }
}

// A machine has nothing to do if it has no work, no nameplate to read and some module on record.
fn compare_idle(register: Register, machines: [Machine], trip: Trip, has_work: [Bool]) {
  roll = roll_for_trip(machines.map(it => survey_of(register, it)), trip)
  for at, machine in machines {
    has_modules = register.inventory.modules.any((_, it) => it.machine == machine.id)
    is_idle = not has_work[at] and machine.serial is not none and has_modules
    expect roll.idle.count(it => it.machine == machine) == Int(is_idle)
    expect roll.blocks.count(it => it.machine == machine) == Int(not is_idle)
  }
}

fn compare_trips(register: Register) {
  for site in [SiteId(0), SiteId(1)] {
    machines = register.machines.values().filter(it => it.site == site)
    trip = plan_trip(register, site, day)
    work = machines.map(machine => {
      cards = trip.jobs.filter(card => card.job.machine == machine.id)
      split_work(register, machine, cards.flat_map(card => card.bulletins))
    })

    wanted = work.flat_map(it => it.0)
    compare_cards(trip.jobs, wanted)
    compare_cards(trip.left_out, work.flat_map(it => it.1))
    compare_idle(register, machines, trip, work.map(it => it.0.size + it.1.size > 0))

    lines = trip.kits + trip.parts
    expect lines.flat_map(one_by_one) == lay_out(register, wanted)
    expect lines.all(line => line.tally != Tally {})
  }
}

test "a trip has the jobs, kits and parts that playing out the visit gives" (seed: Int) {
  compare_trips(draw_register(seed))
}

test "a trip has the work for whatever its unrecorded stations could hold" (seed: Int) {
  set_time_limit(120s)
  var rng = random.new(seed), register = draw_register(seed)
  for id in register.inventory.modules.keys() {
    if rng.chance(0.3) { register.inventory.scrap(id) }
  }

  compare_trips(register)
}

test "too many combinations change no job that's due or to check, and drop no follow-up" (
  seed: Int,
) {
  set_time_limit(120s)
  var rng = random.new(seed), register = draw_register(seed)
  for id in register.inventory.modules.keys() {
    if rng.chance(0.2) { register.inventory.scrap(id) }
  }

  bulletins = register.bulletins.values()
  for id, machine in register.machines {
    build = register.build_of(machine)
    (crowded, all) = with_rivals(build, bulletins, [13, 13, 13])
    before = calls_for(id, build, bulletins)
    after = calls_for(id, crowded, all).filter(it => bulletins.has(it.bulletin))
    expect after.filter(it => it.need != :follow_up) == before.filter(it => it.need != :follow_up)
    expect before.all(it => after.has(it))
  }
}

test "a trip leaves out what's declined or put off, but for the kits of a swap that stays" (
  seed: Int,
) {
  set_time_limit(120s)
  var rng = random.new(seed), register = draw_register(seed)
  for id in register.inventory.modules.keys() {
    if rng.chance(0.1) { register.inventory.scrap(id) }
  }

  for machine in register.machines.values() {
    for it in wanted_on(register, machine, register.bulletins.values(), []) {
      if it.need == :follow_up or rng.chance(0.5) { continue }
      stance: Stance = if rng.chance(0.4) { :declined } else { :put_off(days_on(rng.below(3) - 1)) }
      register.decisions[(machine.id, it.bulletin.id)] = Decision {
        ..decided(stance),
        day: days_on(-9),
      }
    }
  }

  compare_trips(register)
}

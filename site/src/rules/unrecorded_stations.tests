// Machines drawn from the sample's catalog, entered once whole and once in part.
import random
import ./catalog { Station }
import ./changes { apply }
import ./fixtures { day }
import ./ids { MachineId, TypeId }
import ./register { Machine }
import ./survey { survey_of }
import ./trip { calls_at }
import ../sample/sample { sample_register }

test "entering only part of a machine hides none of the work that the whole of it needs" (
  seed: Int,
) {
  var rng = random.new(seed), fitted = List<TypeId>(), empty = List<Station>()
  sample = sample_register()
  for station in Station.all {
    types = sample.types.values().filter(it => it.station == station)
    if types.get(rng.below(types.size + 1)) is some(it) {
      fitted.push(it.id)
    } else {
      empty.push(station)
    }
  }

  machine = Machine {
    ..sample.machines.value_at(rng.below(sample.machines.size)),
    id: MachineId(sample.next_id),
    serial: if rng.chance(0.2) { none } else { 901 + 100 * rng.below(25) },
  }

  known = fitted.filter(_ => rng.chance(0.6))
  known_empty = empty.filter(_ => rng.chance(0.6))
  whole = apply(sample, :add_machine(machine, fitted, empty), day).register
  partial = apply(sample, :add_machine(machine, known, known_empty), day).register
  planned = calls_at(partial, machine.site, day).filter(it => it.machine == machine.id)
  for call in calls_at(whole, machine.site, day).filter(it => it.machine == machine.id) {
    expect survey_of(partial, machine).standing != :clear
    expect planned.any(it => it.bulletin == call.bulletin)
  }
}

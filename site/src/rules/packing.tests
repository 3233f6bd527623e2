import ./bulletin { Bulletin, Remedy }
import ./catalog { KitLine }
import ./fixtures { best_jaws, bulletin_for, new_jaws, old_jaws }
import ./ids { MachineId }

const swap = bulletin_for(1, old_jaws, :swap(new_jaws.id), kits: [1])
const same_swap = bulletin_for(2, old_jaws, :swap(new_jaws.id), kits: [1, 2])

fn call_on(machine: Int, bulletin: Bulletin, need: Need = :due) -> Call {
  Call { machine: MachineId(machine), bulletin, need }
}

fn count_of(kit: Int, calls: [Call]) -> Tally { count_kit(picks_for(calls), KitId(kit)) }

test "two bulletins for the same swap share a kit, and one that only one of them names is kept" {
  expect count_of(each(1, 2), [call_on(1, swap), call_on(1, same_swap)]) == Tally { due: 1 }
}

test "the same swap on two machines takes two kits" {
  expect count_of(1, [call_on(1, swap), call_on(2, same_swap)]) == Tally { due: 2 }
}

test "two modifications each use up a kit, even on one module" {
  calls = [3, 4].map(id => call_on(1, bulletin_for(id, old_jaws, :modify, kits: [1])))
  expect count_of(1, calls) == Tally { due: 2 }
}

test "a part is added up over every kit that has it" {
  (screw, seal) = (PartId(1), PartId(2))
  kits = [
    Kit { id: KitId(1), number: "", name: "", lines: [KitLine { part: screw, quantity: 4 }] },
    Kit {
      id: KitId(2),
      number: "",
      name: "",
      lines: [KitLine { part: seal, quantity: 1 }, KitLine { part: screw, quantity: 3 }],
    },
  ]

  picks =
    picks_for([call_on(1, swap), call_on(1, same_swap), call_on(2, swap, need: :if_confirmed)])
  expect count_part(picks, Map.of(kits, kit => (kit.id, kit)), screw)
    == Tally { due: 7, if_confirmed: 4 }
}

test "a part that a kit lists on two lines is counted from both" {
  (screw, seal) = (PartId(1), PartId(2))
  lines: List<KitLine> = [
    KitLine { part: screw, quantity: 4 },
    KitLine { part: seal, quantity: 1 },
    KitLine { part: screw, quantity: 3 },
  ]

  kits = Map.of([KitId(1)], id => (id, Kit { id, number: "", name: "", lines }))
  expect count_part(picks_for([call_on(1, swap)]), kits, screw) == Tally { due: 7 }
}

// There are few of each, so that generated calls often overlap.
type Few = Int where 0 <= it <= 2
data Drawn { machine: Few, remedy: Few, kits: List<Few>, need: Need }

test "kits are counted as someone would who crossed out repeated swaps" (
  drawn: List<Drawn>,
  kit: Few,
) {
  remedies: List<Remedy> = [:modify, :swap(new_jaws.id), :swap(best_jaws.id)]
  var calls = List<Call>()
  for id, it in drawn {
    bulletin =
      bulletin_for(id, old_jaws, remedies[it.remedy], kits: it.kits.map(number => Int(number)))
    calls.push(call_on(it.machine, bulletin, need: it.need))
  }

  var kept = List<Drawn>()
  for it in drawn.filter(other => other.kits.has(kit)).sorted_by(other => Int(other.need)) {
    is_repeat = it.remedy != 0
      and kept.any(other => other.machine == it.machine and other.remedy == it.remedy)
    if not is_repeat { kept.push(it) }
  }

  expect count_of(kit, calls) == Tally {
    due: kept.count(it => it.need == :due),
    if_confirmed: kept.count(it => it.need == :if_confirmed),
    follow_up: kept.count(it => it.need == :follow_up),
  }
}

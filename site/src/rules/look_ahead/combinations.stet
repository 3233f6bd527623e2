// The ways in which a round of swaps could turn out, and the limit on how many are tried.
import ../bulletin { Bulletin, Serial, telling_serials }
import ../inventory { Module }
import ../verdict { Build, judge }
import ./follow_up { is_outcome, is_successor }

// Rival swaps multiply, so beyond this a forecast looks at each condition by itself.
const max_combinations = 2000

// How many different replacements the planned swaps have for a module.
spec fn replacements_for(module: Module, planned: [Bulletin]) -> Int {
  claim result >= 0

  last = planned.last() else return 0
  earlier = planned[..planned.size - 1]
  is_new = every it in earlier { it.target != last.target or it.remedy != last.remedy }
  replacements_for(module, earlier)
    + Int(last.target == module.type_id and last.remedy != :modify and is_new)
}

spec fn ways_to_swap(planned: [Bulletin], modules: [Module]) -> Int {
  claim result >= 1

  last = modules.last() else return 1
  ways_to_swap(planned, modules[..modules.size - 1]) * max(1, replacements_for(last, planned))
}

// Whether rival swaps multiply `so_far` to more than 2,000, on some course of the visit. A round of
// swaps with no rivals leaves `count` at `so_far`, and so never passes the limit.
pub spec fn passes_the_limit(build: Build, waiting: [Bulletin], so_far: Int) -> Bool {
  decreases waiting.size

  open = waiting.filter(it => judge(it, build) == :open)
  rest = waiting.filter(it => judge(it, build) != :open)
  if open.all(it => it.remedy == :modify) { return false }
  count = so_far * ways_to_swap(open, build.modules)
  (count > so_far and count > 2000) or any modules: List<Module> {
    is_outcome(modules, open, build.modules)
      and passes_the_limit(Build { ..build, modules }, rest, count)
  }
}

// An unknown serial number counts once for each reading that has to be tried. Every bulletin's
// ranges add readings, whichever models it's for.
pub spec fn has_too_many_combinations(build: Build, bulletins: [Bulletin]) -> Bool {
  if build.serial is not none { return passes_the_limit(build, bulletins, 1) }
  any serial: Serial {
    passes_the_limit(Build { ..build, serial }, bulletins, telling_serials(bulletins).size)
  }
}

// Multiplies `so_far` by the ways in which the planned swaps could turn out, or returns none if
// that passes the limit. They're counted before they're made, since there may be too many even to
// list.
pub fn count_combinations(so_far: Int, planned: [Bulletin], modules: [Module]) -> Int? {
  require so_far >= 1
  spec whole = so_far * ways_to_swap(planned, modules)
  claim if result is some(count) { count == whole } else { whole > so_far and whole > 2000 }

  last = modules.last() else return so_far
  earlier = try count_combinations(so_far, planned, modules[..modules.size - 1])
  count = earlier * successors(last, planned).size

  // Only rival swaps raise the count. A machine without any is spared, even if the readings of its
  // nameplate put `so_far` over the limit by themselves.
  has_rivals = count > so_far
  if has_rivals and count > max_combinations { none } else { count }
}

// If two bulletins want different replacements for one module, there's a result for each choice.
pub fn after_swaps(planned: [Bulletin], modules: [Module]) -> List<List<Module>> {
  claim every future in result { is_outcome(future, planned, modules) }
  claim every future: List<Module> {
    if is_outcome(future, planned, modules) { result.has(future) }
  }

  if modules.is_empty() { return [[]] }
  last = modules.size - 1
  (starts, ends) = (after_swaps(planned, modules[..last]), successors(modules[last], planned))
  futures = starts.flat_map(start => ends.map(end => start + [end]))
  prove every future: List<Module> {
    if is_outcome(future, planned, modules) { futures.has(future) }
  } by {
    prove starts.has(future[..last]) and ends.has(future[last])
  }

  futures
}

fn successors(module: Module, planned: [Bulletin]) -> List<Module> {
  claim every next: Module { result.has(next) == is_successor(next, planned, module) }
  claim result.size == max(1, replacements_for(module, planned))

  var replacements = List<Module>()
  for at, bulletin in planned {
    invariant replacements.size == replacements_for(module, planned[..at])
    invariant every next in replacements {
      next == Module { ..module, type_id: next.type_id, modifications: [] }
        and any it in planned[..at] {
          it.target == module.type_id and it.remedy == :swap(next.type_id)
        }
    }

    invariant every it in planned[..at] {
      if it.target == module.type_id and it.remedy is :swap(type_id) {
        replacements.has(Module { ..module, type_id, modifications: [] })
      }
    }

    if bulletin.target == module.type_id and bulletin.remedy is :swap(type_id) {
      replacement = Module { ..module, type_id, modifications: [] }
      if not replacements.has(replacement) { replacements.push(replacement) }
    }
  }

  if replacements.is_empty() { [module] } else { replacements }
}

// Which bulletins an engineer may meet on a machine, as one swap opens the next.
import ./bulletin { Bulletin, Serial, are_treated_alike, telling_serials }
import ./inventory { Module }
import ./reach { within_reach }
import ./verdict { Build, an_unrecorded_station_hides_no_work, judge }

// Rival swaps multiply, so beyond this a forecast looks at each condition by itself.
const max_combinations = 2000

// Whether making the planned swaps, with new modules, could turn `modules` into `future`.
pub spec fn is_outcome(future: [Module], planned: [Bulletin], modules: [Module]) -> Bool {
  future.size == modules.size
    and every at in 0..modules.size { is_successor(future[at], planned, modules[at]) }
}

spec fn is_successor(next: Module, planned: [Bulletin], module: Module) -> Bool {
  if any it in planned { it.target == module.type_id and it.remedy != :modify } {
    next == Module { ..module, type_id: next.type_id, modifications: [] } and any it in planned {
      it.target == module.type_id and it.remedy == :swap(next.type_id)
    }
  } else {
    next == module
  }
}

// Whether a bulletin is open, or could be once the open swaps are made, then theirs, and so on.
pub spec fn comes_up(bulletin: Bulletin, build: Build, waiting: [Bulletin]) -> Bool {
  decreases waiting.size

  // Nobody packs for a bulletin that's withdrawn, or meant for other machines.
  claim if result {
    waiting.has(bulletin)
      and not bulletin.is_withdrawn
      and bulletin.covers_model(build.model)
      and if build.serial is some(serial) { bulletin.covers_serial(serial) }
  }

  open = waiting.filter(it => judge(it, build) == :open)
  rest = waiting.filter(it => judge(it, build) != :open)
  if open.has(bulletin) { return true }
  if open.all(it => it.remedy == :modify) { return false }
  any modules: List<Module> {
    is_outcome(modules, open, build.modules)
      and comes_up(bulletin, Build { ..build, modules }, rest)
  }
}

// The same, for something that the nameplate could show and the unrecorded stations could hold.
pub spec fn could_come_up(bulletin: Bulletin, build: Build, bulletins: [Bulletin]) -> Bool {
  any serial: Serial {
    any modules: List<Module> {
      build.could_have(serial, modules)
        and comes_up(bulletin, build.found_with(serial, modules), bulletins)
    }
  }
}

// How many different replacements the planned swaps have for a module.
spec fn replacements_for(module: Module, planned: [Bulletin]) -> Int {
  claim result >= 0

  last = planned.last() else return 0
  earlier = planned[..planned.size - 1]
  is_new = every it in earlier { it.target != last.target or it.remedy != last.remedy }
  replacements_for(module, earlier)
    + Int(last.target == module.type_id and last.remedy != :modify and is_new)
}

spec fn ways_to_swap(planned: [Bulletin], modules: [Module]) -> Int {
  claim result >= 1

  last = modules.last() else return 1
  ways_to_swap(planned, modules[..modules.size - 1]) * max(1, replacements_for(last, planned))
}

// Whether rival swaps multiply `so_far` to more than 2,000, on some course of the visit.
spec fn passes_the_limit(build: Build, waiting: [Bulletin], so_far: Int) -> Bool {
  decreases waiting.size

  open = waiting.filter(it => judge(it, build) == :open)
  rest = waiting.filter(it => judge(it, build) != :open)
  if open.all(it => it.remedy == :modify) { return false }
  count = so_far * ways_to_swap(open, build.modules)
  (count > so_far and count > 2000) or any modules: List<Module> {
    is_outcome(modules, open, build.modules)
      and passes_the_limit(Build { ..build, modules }, rest, count)
  }
}

// An unknown serial number counts once for each reading that has to be tried.
pub spec fn has_too_many_combinations(build: Build, bulletins: [Bulletin]) -> Bool {
  if build.serial is not none { return passes_the_limit(build, bulletins, 1) }
  any serial: Serial {
    passes_the_limit(Build { ..build, serial }, bulletins, telling_serials(bulletins).size)
  }
}

pub spec fn is_forecast_exactly(build: Build, bulletins: [Bulletin]) -> Bool {
  build.unrecorded_types.is_empty() and not has_too_many_combinations(build, bulletins)
}

// A forecast that isn't exact may have too many, but only from the bulletins for that machine.
pub spec fn may_be_listed(bulletin: Bulletin, build: Build, bulletins: [Bulletin]) -> Bool {
  if is_forecast_exactly(build, bulletins) {
    could_come_up(bulletin, build, bulletins)
  } else {
    build.is_covered_by(bulletin)
  }
}

pub fn forecast(build: Build, bulletins: [Bulletin]) -> List<Bulletin> {
  claim every it in result { may_be_listed(it, build, bulletins) }
  claim every it in bulletins {
    if could_come_up(it, build, bulletins) { result.has(it) }
  }

  if build.serial is not none {
    return play_out(build, bulletins, 1) else within_reach(build, bulletins)
  }

  // The nameplate may rule some of the unsure work in and the rest out, so try each reading.
  readings = telling_serials(bulletins)
  var found = List<Bulletin>()
  for at, serial in readings {
    invariant every done in readings[..at] {
      every it: Bulletin {
        if could_come_up(it, Build { ..build, serial: done }, bulletins) { found.has(it) }
      }
    }

    found += play_out(Build { ..copy build, serial }, bulletins, readings.size)
      else return within_reach(build, bulletins)
  }

  prove every it in bulletins {
    every serial: Serial {
      every modules: List<Module> {
        if build.could_have(serial, modules)
            and comes_up(it, build.found_with(serial, modules), bulletins) {
          found.has(it)
        }
      }
    }
  } by {
    if readings.first_where(other => are_treated_alike(serial, other, bulletins)) is some(tried) {
      alike_serials_lead_alike(it, build.found_with(serial, modules), bulletins, serial, tried)
      prove could_come_up(it, Build { ..build, serial: tried }, bulletins)
    }
  }

  found
}

// The bulletins that are outstanding, those that will be once their swaps are made, and so on. Each
// is taken up once, so this ends even if two bulletins undo each other. It gives up if rival swaps
// multiply the combinations `so_far` to too many.
fn play_out(build: Build, waiting: [Bulletin], so_far: Int) -> List<Bulletin>? {
  require build.serial is not none and so_far >= 1
  claim if result is none and build.unrecorded_types.is_empty() {
    passes_the_limit(build, waiting, so_far)
  }

  claim if result is some(listed) {
    every it in listed { build.is_covered_by(it) }
  }

  claim if result is some(listed) and build.unrecorded_types.is_empty() {
    every it in listed { comes_up(it, build, waiting) }
  }

  claim if result is some(listed) {
    every bulletin: Bulletin {
      if could_come_up(bulletin, build, waiting) { listed.has(bulletin) }
    }
  }

  planned = waiting.filter(bulletin => judge(bulletin, build).is_outstanding())
  if planned.all(bulletin => bulletin.remedy == :modify) {
    proof nothing_follows_without_a_swap(build, waiting)
    return planned
  }

  if planned.any(it => it.remedy != :modify and judge(it, build) == :check_on_site) {
    return within_reach(build, waiting)
  }

  count = try combinations(so_far, planned, build.modules)
  rest = waiting.filter(bulletin => not judge(bulletin, build).is_outstanding())
  futures = after_swaps(planned, build.modules)
  var found = List<Bulletin>()
  for at, modules in futures {
    invariant every it in found { build.is_covered_by(it) }
    invariant every it in found {
      if build.unrecorded_types.is_empty() { comes_up(it, build, waiting) }
    }

    invariant every done in futures[..at] {
      every it: Bulletin {
        if could_come_up(it, Build { ..build, modules: done }, rest) { found.has(it) }
      }
    }

    found += try play_out(Build { ..copy build, modules: copy modules }, rest, count)
  }

  prove every it: Bulletin {
    if could_come_up(it, build, waiting) and not planned.has(it) { found.has(it) }
  } by {
    sure_swaps_lead_alike(it, build, waiting, planned, rest, futures)
  }

  planned + found
}

// Counts the outcomes before they're made, since there may be too many even to list.
fn combinations(so_far: Int, planned: [Bulletin], modules: [Module]) -> Int? {
  require so_far >= 1
  spec whole = so_far * ways_to_swap(planned, modules)
  claim if result is some(count) { count == whole } else { whole > so_far and whole > 2000 }

  last = modules.last() else return so_far
  earlier = try combinations(so_far, planned, modules[..modules.size - 1])
  count = earlier * successors(last, planned).size
  if count > so_far and count > max_combinations { none } else { count }
}

// If two bulletins want different replacements for one module, there's a result for each choice.
fn after_swaps(planned: [Bulletin], modules: [Module]) -> List<List<Module>> {
  claim every future in result { is_outcome(future, planned, modules) }
  claim every future: List<Module> {
    if is_outcome(future, planned, modules) { result.has(future) }
  }

  if modules.is_empty() { return [[]] }
  last = modules.size - 1
  (starts, ends) = (after_swaps(planned, modules[..last]), successors(modules[last], planned))
  futures = starts.flat_map(start => ends.map(end => start + [end]))
  prove every future: List<Module> {
    if is_outcome(future, planned, modules) { futures.has(future) }
  } by {
    prove starts.has(future[..last]) and ends.has(future[last])
  }

  futures
}

fn successors(module: Module, planned: [Bulletin]) -> List<Module> {
  claim every next: Module { result.has(next) == is_successor(next, planned, module) }
  claim result.size == max(1, replacements_for(module, planned))

  var replacements = List<Module>()
  for at, bulletin in planned {
    invariant replacements.size == replacements_for(module, planned[..at])
    invariant every next in replacements {
      next == Module { ..module, type_id: next.type_id, modifications: [] }
        and any it in planned[..at] {
          it.target == module.type_id and it.remedy == :swap(next.type_id)
        }
    }

    invariant every it in planned[..at] {
      if it.target == module.type_id and it.remedy is :swap(type_id) {
        replacements.has(Module { ..module, type_id, modifications: [] })
      }
    }

    if bulletin.target == module.type_id and bulletin.remedy is :swap(type_id) {
      replacement = Module { ..module, type_id, modifications: [] }
      if not replacements.has(replacement) { replacements.push(replacement) }
    }
  }

  if replacements.is_empty() { [module] } else { replacements }
}

// A serial number matters only by which bulletins cover it.
proof fn alike_serials_lead_alike(
  bulletin: Bulletin,
  build: Build,
  waiting: [Bulletin],
  one: Serial,
  other: Serial,
) {
  require are_treated_alike(one, other, waiting)
  decreases waiting.size
  claim if comes_up(bulletin, Build { ..build, serial: one }, waiting) {
    comes_up(bulletin, Build { ..build, serial: other }, waiting)
  }

  (first, second) = (Build { ..build, serial: one }, Build { ..build, serial: other })
  filter_same(waiting, it => judge(it, first) == :open, it => judge(it, second) == :open)
  filter_same(waiting, it => judge(it, first) != :open, it => judge(it, second) != :open)
  rest = waiting.filter(it => judge(it, first) != :open)
  if rest.size < waiting.size {
    prove every modules: List<Module> {
      if comes_up(bulletin, Build { ..first, modules }, rest) {
        comes_up(bulletin, Build { ..second, modules }, rest)
      }
    } by {
      alike_serials_lead_alike(bulletin, Build { ..build, modules }, rest, one, other)
    }
  }
}

proof fn nothing_follows_without_a_swap(build: Build, waiting: [Bulletin]) {
  require every it in waiting {
    it.remedy == :modify or not judge(it, build).is_outstanding()
  }

  claim every it: Bulletin {
    if could_come_up(it, build, waiting) { waiting.has(it) and judge(it, build).is_outstanding() }
  }

  prove every it in waiting {
    every serial: Serial {
      every modules: List<Module> {
        if build.could_have(serial, modules)
            and judge(it, build.found_with(serial, modules)) == :open {
          judge(it, build).is_outstanding()
        }
      }
    }
  }
}

// Whatever the unrecorded stations hold, swaps that don't hang on them are made just the same.
proof fn sure_swaps_lead_alike(
  bulletin: Bulletin,
  build: Build,
  waiting: [Bulletin],
  planned: [Bulletin],
  rest: [Bulletin],
  futures: [List<Module>],
) {
  require every it: Bulletin {
    planned.has(it) == (waiting.has(it) and judge(it, build).is_outstanding())
  }

  require every it: Bulletin { rest.has(it) == (waiting.has(it) and not planned.has(it)) }
  require every it in planned { it.remedy == :modify or judge(it, build) == :open }
  require every future: List<Module> {
    if is_outcome(future, planned, build.modules) { futures.has(future) }
  }

  require could_come_up(bulletin, build, waiting) and not planned.has(bulletin)

  spec follows = any modules in futures {
    could_come_up(bulletin, Build { ..build, modules }, rest)
  }

  claim follows

  prove every serial: Serial {
    every modules: List<Module> {
      if build.could_have(serial, modules)
          and comes_up(bulletin, build.found_with(serial, modules), waiting) {
        follows
      }
    }
  } by {
    found = build.found_with(serial, modules)
    open = waiting.filter(it => judge(it, found) == :open)
    later = waiting.filter(it => judge(it, found) != :open)
    prove every it in open { planned.has(it) } by {
      an_unrecorded_station_hides_no_work(it, build, serial, modules)
    }

    prove every it in planned {
      it.remedy == :modify or (open.has(it) and not build.could_hide(it.target))
    } by {
      an_unrecorded_station_hides_no_work(it, build, serial, modules)
    }

    prove every future: List<Module> {
      if is_outcome(future, open, modules)
          and comes_up(bulletin, Build { ..found, modules: future }, later) {
        follows
      }
    } by {
      only_swaps_lead_on(bulletin, Build { ..found, modules: future }, later, rest)

      // The recorded modules come first, and no sure swap touches the others.
      prove futures.has(future[..build.modules.size])
      if futures.first_where(it => it == future[..build.modules.size]) is some(recorded) {
        prove Build { ..build, modules: recorded }.could_have(serial, future)
        prove could_come_up(bulletin, Build { ..build, modules: recorded }, rest)
      }
    }
  }
}

// Whether a bulletin comes up doesn't depend on which other modifications are waiting.
proof fn only_swaps_lead_on(bulletin: Bulletin, build: Build, one: [Bulletin], other: [Bulletin]) {
  require every it: Bulletin {
    if it == bulletin or it.remedy != :modify { one.has(it) == other.has(it) }
  }

  decreases one.size
  claim if comes_up(bulletin, build, one) { comes_up(bulletin, build, other) }

  (open, other_open) =
    (one.filter(it => judge(it, build) == :open), other.filter(it => judge(it, build) == :open))
  (rest, other_rest) =
    (one.filter(it => judge(it, build) != :open), other.filter(it => judge(it, build) != :open))
  if rest.size < one.size {
    prove every modules: List<Module> {
      if is_outcome(modules, open, build.modules)
          and comes_up(bulletin, Build { ..build, modules }, rest) {
        is_outcome(modules, other_open, build.modules)
          and comes_up(bulletin, Build { ..build, modules }, other_rest)
      }
    } by {
      only_swaps_lead_on(bulletin, Build { ..build, modules }, rest, other_rest)
    }
  }
}

// What the proof of the search needs to know about follow-ups.
import ../bulletin { Bulletin, Serial, are_treated_alike }
import ../inventory { Module }
import ../verdict { Build, an_unrecorded_station_hides_no_work, judge }
import ./follow_up { comes_up, could_come_up, is_outcome }

// A serial number matters only by which bulletins cover it.
pub proof fn alike_serials_lead_alike(
  bulletin: Bulletin,
  build: Build,
  waiting: [Bulletin],
  one: Serial,
  other: Serial,
) {
  require are_treated_alike(one, other, waiting)
  decreases waiting.size
  claim if comes_up(bulletin, Build { ..build, serial: one }, waiting) {
    comes_up(bulletin, Build { ..build, serial: other }, waiting)
  }

  (first, second) = (Build { ..build, serial: one }, Build { ..build, serial: other })
  filter_same(waiting, it => judge(it, first) == :open, it => judge(it, second) == :open)
  filter_same(waiting, it => judge(it, first) != :open, it => judge(it, second) != :open)
  rest = waiting.filter(it => judge(it, first) != :open)
  if rest.size < waiting.size {
    prove every modules: List<Module> {
      if comes_up(bulletin, Build { ..first, modules }, rest) {
        comes_up(bulletin, Build { ..second, modules }, rest)
      }
    } by {
      alike_serials_lead_alike(bulletin, Build { ..build, modules }, rest, one, other)
    }
  }
}

pub proof fn nothing_follows_without_a_swap(build: Build, waiting: [Bulletin]) {
  require every it in waiting {
    it.remedy == :modify or not judge(it, build).is_outstanding()
  }

  claim every it: Bulletin {
    if could_come_up(it, build, waiting) { waiting.has(it) and judge(it, build).is_outstanding() }
  }

  prove every it in waiting {
    every serial: Serial {
      every modules: List<Module> {
        if build.could_have(serial, modules)
            and judge(it, build.found_with(serial, modules)) == :open {
          judge(it, build).is_outstanding()
        }
      }
    }
  }
}

// Whatever the unrecorded stations hold, swaps that don't hang on them are made just the same.
pub proof fn sure_swaps_lead_alike(
  bulletin: Bulletin,
  build: Build,
  waiting: [Bulletin],
  planned: [Bulletin],
  rest: [Bulletin],
  futures: [List<Module>],
) {
  require every it: Bulletin {
    planned.has(it) == (waiting.has(it) and judge(it, build).is_outstanding())
  }

  require every it: Bulletin { rest.has(it) == (waiting.has(it) and not planned.has(it)) }
  require every it in planned { it.remedy == :modify or judge(it, build) == :open }
  require every future: List<Module> {
    if is_outcome(future, planned, build.modules) { futures.has(future) }
  }

  require could_come_up(bulletin, build, waiting) and not planned.has(bulletin)

  spec follows = any modules in futures {
    could_come_up(bulletin, Build { ..build, modules }, rest)
  }

  claim follows

  prove every serial: Serial {
    every modules: List<Module> {
      if build.could_have(serial, modules)
          and comes_up(bulletin, build.found_with(serial, modules), waiting) {
        follows
      }
    }
  } by {
    found = build.found_with(serial, modules)
    open = waiting.filter(it => judge(it, found) == :open)
    later = waiting.filter(it => judge(it, found) != :open)
    prove every it in open { planned.has(it) } by {
      an_unrecorded_station_hides_no_work(it, build, serial, modules)
    }

    prove every it in planned {
      it.remedy == :modify or (open.has(it) and not build.could_hide(it.target))
    } by {
      an_unrecorded_station_hides_no_work(it, build, serial, modules)
    }

    prove every future: List<Module> {
      if is_outcome(future, open, modules)
          and comes_up(bulletin, Build { ..found, modules: future }, later) {
        follows
      }
    } by {
      only_its_own_swaps_lead_on(bulletin, Build { ..found, modules: future }, later, rest)

      // The recorded modules come first, and no sure swap touches the others.
      prove futures.has(future[..build.modules.size])
      if futures.first_where(it => it == future[..build.modules.size]) is some(recorded) {
        prove Build { ..build, modules: recorded }.could_have(serial, future)
        prove could_come_up(bulletin, Build { ..build, modules: recorded }, rest)
      }
    }
  }
}

// Whether a bulletin comes up doesn't depend on which other modifications are waiting, or on any
// bulletin that isn't for this machine.
pub proof fn only_its_own_swaps_lead_on(
  bulletin: Bulletin,
  build: Build,
  one: [Bulletin],
  other: [Bulletin],
) {
  require every it: Bulletin {
    if build.is_covered_by(it) and (it == bulletin or it.remedy != :modify) {
      one.has(it) == other.has(it)
    }
  }

  decreases one.size
  claim if comes_up(bulletin, build, one) { comes_up(bulletin, build, other) }

  (open, other_open) =
    (one.filter(it => judge(it, build) == :open), other.filter(it => judge(it, build) == :open))
  (rest, other_rest) =
    (one.filter(it => judge(it, build) != :open), other.filter(it => judge(it, build) != :open))
  if rest.size < one.size {
    prove every modules: List<Module> {
      if is_outcome(modules, open, build.modules)
          and comes_up(bulletin, Build { ..build, modules }, rest) {
        is_outcome(modules, other_open, build.modules)
          and comes_up(bulletin, Build { ..build, modules }, other_rest)
      }
    } by {
      only_its_own_swaps_lead_on(bulletin, Build { ..build, modules }, rest, other_rest)
    }
  }
}

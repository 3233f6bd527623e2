// Which bulletins could open once a swap hangs on a station that isn't recorded, or rival swaps
// have too many combinations. Trying them all could take millions of cases. So each condition of a
// bulletin is looked at by itself, which misses none, but may find some whose conditions can't all
// hold at once.
import ../bulletin { Bulletin, Serial }
import ../ids { TypeId }
import ../inventory { Module }
import ../verdict { Build, judge }
import ./follow_up { comes_up, could_come_up, is_outcome }

// The types that some swaps would take off, and those that they would put on.
data Swaps { off: List<TypeId>, on: List<TypeId> }

spec fn Swaps.includes(self, bulletin: Bulletin) -> Bool {
  if bulletin.remedy is :swap(replacement) { @off.has(bulletin.target) and @on.has(replacement) }
}

fn swaps_in(bulletins: [Bulletin]) -> Swaps {
  claim every it in bulletins { result.includes(it) }

  var swaps = Swaps { off: [], on: [] }
  for bulletin in bulletins {
    :swap(replacement) = bulletin.remedy else continue
    swaps.off.push(bulletin.target)
    swaps.on.push(replacement)
  }

  swaps
}

// Any of the swaps may have been made, or not.
fn Swaps.could_open(self, bulletin: Bulletin, build: Build) -> Bool {
  target = bulletin.target
  build.is_covered_by(bulletin)
    and (build.has_untreated_target(bulletin) or build.could_hide(target) or @on.has(target))
    and bulletin.together_with.all(it => build.has(it) or build.could_hide(it) or @on.has(it))
    and bulletin.unless.all(it => not build.has(it) or @off.has(it))
}

pub fn within_reach(build: Build, take bulletins: List<Bulletin>) -> List<Bulletin> {
  claim every it in result { build.is_covered_by(it) }
  claim every it: Bulletin {
    if could_come_up(it, build, bulletins) { result.has(it) }
  }

  spec given = bulletins
  var reached = List<Bulletin>(), waiting = bulletins
  loop {
    invariant every it in given { reached.has(it) or waiting.has(it) }

    swaps = swaps_in(reached)
    opened = waiting.filter(it => swaps.could_open(it, build))
    if opened.is_empty() {
      prove every it: Bulletin {
        every serial: Serial {
          every modules: List<Module> {
            if build.could_have(serial, modules)
                and comes_up(it, build.found_with(serial, modules), given) {
              reached.has(it)
            }
          }
        }
      } by {
        nothing_else_comes_up(it, build, swaps, serial, modules, given)
      }

      return reached
    }

    reached.append(opened)
    waiting.retain(it => not swaps.could_open(it, build))
  }
}

// Whether the machine could have these modules once some of the swaps are made.
spec fn Swaps.could_leave(self, modules: [Module], build: Build) -> Bool {
  (every it in modules {
    build.modules.has(it) or build.could_hide(it.type_id) or @on.has(it.type_id)
  }) and every it in build.modules { modules.has(it) or @off.has(it.type_id) }
}

// If some swaps could open no further swap, then no visit leads to a bulletin that they couldn't
// open.
proof fn nothing_else_comes_up(
  bulletin: Bulletin,
  build: Build,
  swaps: Swaps,
  serial: Serial,
  modules: List<Module>,
  waiting: [Bulletin],
) {
  require (build.serial is none or build.serial == serial) and swaps.could_leave(modules, build)
  require every it in waiting {
    if swaps.could_open(it, build) { swaps.includes(it) }
  }

  decreases waiting.size
  claim if comes_up(bulletin, build.found_with(serial, modules), waiting) {
    swaps.could_open(bulletin, build)
  }

  found = build.found_with(serial, modules)
  open = waiting.filter(it => judge(it, found) == :open)
  rest = waiting.filter(it => judge(it, found) != :open)
  prove every it in open { swaps.could_open(it, build) }
  if rest.size < waiting.size {
    prove every future: List<Module> {
      if is_outcome(future, open, modules)
          and comes_up(bulletin, Build { ..found, modules: future }, rest) {
        swaps.could_open(bulletin, build)
      }
    } by {
      nothing_else_comes_up(bulletin, build, swaps, serial, future, rest)
    }
  }
}

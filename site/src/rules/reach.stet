// Which bulletins could open once a swap hangs on a station that isn't recorded. Trying all that
// such stations could hold would take millions of cases. So each condition of a bulletin is looked
// at by itself, which misses none, but may find some whose conditions can't all hold at once.
import ./bulletin { Bulletin }
import ./ids { TypeId }
import ./verdict { Build }

// The types that some swaps would take off, and those that they would put on.
data Swaps { off: List<TypeId>, on: List<TypeId> }

fn swaps_in(bulletins: [Bulletin]) -> Swaps {
  var swaps = Swaps { off: [], on: [] }
  for bulletin in bulletins {
    :swap(replacement) = bulletin.remedy else continue
    swaps.off.push(bulletin.target)
    swaps.on.push(replacement)
  }

  swaps
}

// Any of the swaps may have been made, or not.
fn Swaps.could_open(self, bulletin: Bulletin, build: Build) -> Bool {
  target = bulletin.target
  build.is_covered_by(bulletin)
    and (build.has_untreated_target(bulletin) or build.could_hide(target) or @on.has(target))
    and bulletin.together_with.all(it => build.has(it) or build.could_hide(it) or @on.has(it))
    and bulletin.unless.all(it => not build.has(it) or @off.has(it))
}

pub fn within_reach(build: Build, bulletins: [Bulletin]) -> List<Bulletin> {
  var reached = List<Bulletin>(), waiting: List<Bulletin> = bulletins
  loop {
    swaps = swaps_in(reached)
    opened = waiting.filter(it => swaps.could_open(it, build))
    if opened.is_empty() { return reached }
    reached += opened
    waiting.retain(it => not swaps.could_open(it, build))
  }
}

// Which bulletins an engineer may meet on a machine, as one swap opens the next.
//
// A forecast never misses one. It's exact as far as the search gets, which tries each course of the
// visit. That stops short in two cases:
//
// - A swap hangs on an unrecorded station. That course of the visit is left as a loose end.
// - Rival swaps pass the limit on combinations. The search is dropped, and the whole visit is one
//   loose end.
//
// From a loose end on, `within_reach` looks at each condition by itself, and may list too many.
import ../bulletin { Bulletin }
import ../verdict { Build }
import ./combinations { has_too_many_combinations }
import ./follow_up { could_come_up }
import ./reach { within_reach }
import ./search { Search, search_visit, stopped_at }

// An unrecorded station needn't stop the search, but exactness is only proved without any.
pub spec fn is_forecast_exactly(build: Build, bulletins: [Bulletin]) -> Bool {
  build.unrecorded_types.is_empty() and not has_too_many_combinations(build, bulletins)
}

// A forecast that isn't exact may have too many, but only from the bulletins for that machine.
pub spec fn may_be_listed(bulletin: Bulletin, build: Build, bulletins: [Bulletin]) -> Bool {
  if is_forecast_exactly(build, bulletins) {
    could_come_up(bulletin, build, bulletins)
  } else {
    build.is_covered_by(bulletin)
  }
}

pub fn forecast(build: Build, bulletins: [Bulletin]) -> List<Bulletin> {
  claim every it in result { may_be_listed(it, build, bulletins) }
  claim every it in bulletins {
    if could_come_up(it, build, bulletins) { result.has(it) }
  }

  search = search_visit(build, bulletins) else stopped_at(build, bulletins)
  spec whole = search
  Search { met, loose_ends } = take search
  var listed = met
  for at, end in take loose_ends {
    invariant every done in whole.loose_ends[..at] {
      every it: Bulletin {
        if could_come_up(it, done.build, done.waiting) { listed.has(it) }
      }
    }

    listed.append(within_reach(end.build, take end.waiting))
  }

  listed
}

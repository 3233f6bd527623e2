// Which bulletins an engineer may meet on a machine, as one swap opens the next.
import ../bulletin { Bulletin, Serial, are_treated_alike, telling_serials }
import ../inventory { Module }
import ../verdict { Build, judge }
import ./combinations {
  after_swaps, count_combinations, has_too_many_combinations, passes_the_limit,
}
import ./follow_up { comes_up, could_come_up }
import ./lemmas { alike_serials_lead_alike, nothing_follows_without_a_swap, sure_swaps_lead_alike }
import ./reach { within_reach }

pub spec fn is_forecast_exactly(build: Build, bulletins: [Bulletin]) -> Bool {
  build.unrecorded_types.is_empty() and not has_too_many_combinations(build, bulletins)
}

// A forecast that isn't exact may have too many, but only from the bulletins for that machine.
pub spec fn may_be_listed(bulletin: Bulletin, build: Build, bulletins: [Bulletin]) -> Bool {
  if is_forecast_exactly(build, bulletins) {
    could_come_up(bulletin, build, bulletins)
  } else {
    build.is_covered_by(bulletin)
  }
}

pub fn forecast(build: Build, bulletins: [Bulletin]) -> List<Bulletin> {
  claim every it in result { may_be_listed(it, build, bulletins) }
  claim every it in bulletins {
    if could_come_up(it, build, bulletins) { result.has(it) }
  }

  if build.serial is not none {
    return play_out(build, bulletins, 1) else within_reach(build, bulletins)
  }

  // The nameplate may rule some of the unsure work in and the rest out, so try each reading.
  readings = telling_serials(bulletins)
  var found = List<Bulletin>()
  for at, serial in readings {
    invariant every done in readings[..at] {
      every it: Bulletin {
        if could_come_up(it, Build { ..build, serial: done }, bulletins) { found.has(it) }
      }
    }

    found += play_out(Build { ..copy build, serial }, bulletins, readings.size)
      else return within_reach(build, bulletins)
  }

  prove every it in bulletins {
    every serial: Serial {
      every modules: List<Module> {
        if build.could_have(serial, modules)
            and comes_up(it, build.found_with(serial, modules), bulletins) {
          found.has(it)
        }
      }
    }
  } by {
    if readings.first_where(other => are_treated_alike(serial, other, bulletins)) is some(tried) {
      alike_serials_lead_alike(it, build.found_with(serial, modules), bulletins, serial, tried)
      prove could_come_up(it, Build { ..build, serial: tried }, bulletins)
    }
  }

  found
}

// The bulletins that are outstanding, those that will be once their swaps are made, and so on. Each
// is taken up once, so this ends even if two bulletins undo each other. It gives up if rival swaps
// multiply the combinations `so_far` to too many.
fn play_out(build: Build, waiting: [Bulletin], so_far: Int) -> List<Bulletin>? {
  require build.serial is not none and so_far >= 1
  claim if result is none and build.unrecorded_types.is_empty() {
    passes_the_limit(build, waiting, so_far)
  }

  claim if result is some(listed) {
    every it in listed { build.is_covered_by(it) }
  }

  claim if result is some(listed) and build.unrecorded_types.is_empty() {
    every it in listed { comes_up(it, build, waiting) }
  }

  claim if result is some(listed) {
    every bulletin: Bulletin {
      if could_come_up(bulletin, build, waiting) { listed.has(bulletin) }
    }
  }

  planned = waiting.filter(bulletin => judge(bulletin, build).is_outstanding())
  if planned.all(bulletin => bulletin.remedy == :modify) {
    proof nothing_follows_without_a_swap(build, waiting)
    return planned
  }

  if planned.any(it => it.remedy != :modify and judge(it, build) == :check_on_site) {
    return within_reach(build, waiting)
  }

  count = try count_combinations(so_far, planned, build.modules)
  rest = waiting.filter(bulletin => not judge(bulletin, build).is_outstanding())
  futures = after_swaps(planned, build.modules)
  var found = List<Bulletin>()
  for at, modules in futures {
    invariant every it in found { build.is_covered_by(it) }
    invariant every it in found {
      if build.unrecorded_types.is_empty() { comes_up(it, build, waiting) }
    }

    invariant every done in futures[..at] {
      every it: Bulletin {
        if could_come_up(it, Build { ..build, modules: done }, rest) { found.has(it) }
      }
    }

    found += try play_out(Build { ..copy build, modules: copy modules }, rest, count)
  }

  prove every it: Bulletin {
    if could_come_up(it, build, waiting) and not planned.has(it) { found.has(it) }
  } by {
    sure_swaps_lead_alike(it, build, waiting, planned, rest, futures)
  }

  planned + found
}

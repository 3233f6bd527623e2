// Plays out each course that a visit could take. forecast.stet says what happens where this stops.
import ../bulletin { Bulletin, Serial, are_treated_alike, telling_serials }
import ../inventory { Module }
import ../verdict { Build, judge }
import ./combinations {
  after_swaps, count_combinations, has_too_many_combinations, passes_the_limit,
}
import ./follow_up { comes_up, could_come_up }
import ./lemmas {
  alike_serials_lead_alike, nothing_follows_without_a_swap, only_its_own_swaps_lead_on,
  sure_swaps_lead_alike,
}

// The machine as the search left it, and the bulletins that it hadn't yet taken up. A search may
// leave thousands of these, each with hundreds of bulletins, so the type forbids copying one.
pub unique data LooseEnd { build: Build, waiting: List<Bulletin> }

pub data Search { met: List<Bulletin> = [], loose_ends: List<LooseEnd> = [] }

// Loose ends are all held until the search is over, so each keeps only its own machine's bulletins.
pub fn stopped_at(build: Build, waiting: [Bulletin]) -> Search {
  claim every it: Bulletin {
    if could_come_up(it, build, waiting) { result.leads_to(it) }
  }

  covering = waiting.filter(it => build.is_covered_by(it))
  prove every it: Bulletin {
    every serial: Serial {
      every modules: List<Module> {
        if build.could_have(serial, modules)
            and comes_up(it, build.found_with(serial, modules), waiting) {
          could_come_up(it, build, covering)
        }
      }
    }
  } by {
    only_its_own_swaps_lead_on(it, build.found_with(serial, modules), waiting, covering)
  }

  Search { loose_ends: [LooseEnd { build, waiting: covering }] }
}

// Whether the bulletin was met, or could come up beyond a loose end.
spec fn Search.leads_to(self, bulletin: Bulletin) -> Bool {
  @met.has(bulletin) or any end in @loose_ends { could_come_up(bulletin, end.build, end.waiting) }
}

// Whether it has kept to this machine's model and serial number.
spec fn Search.keeps_to(self, build: Build) -> Bool {
  (every it in @met { build.is_covered_by(it) }) and every end in @loose_ends {
    end.build.model == build.model and (build.serial is none or end.build.serial == build.serial)
  }
}

fn Search.add(edit self, take other: Search) {
  claim @met == old @met + other.met and @loose_ends == old @loose_ends + other.loose_ends
  claim every it: Bulletin { @leads_to(it) == (old @leads_to(it) or other.leads_to(it)) }

  Search { met, loose_ends } = take other
  @met.append(met)
  @loose_ends.append(loose_ends)
}

// Returns none if there are too many combinations.
pub fn search_visit(build: Build, bulletins: [Bulletin]) -> Search? {
  claim if result is none and build.unrecorded_types.is_empty() {
    has_too_many_combinations(build, bulletins)
  }

  claim if result is some(search) { search.keeps_to(build) }
  claim if result is some(search) and build.unrecorded_types.is_empty() {
    search.loose_ends.is_empty() and every it in search.met { could_come_up(it, build, bulletins) }
  }

  claim if result is some(search) {
    every it in bulletins {
      if could_come_up(it, build, bulletins) { search.leads_to(it) }
    }
  }

  if build.serial is not none { return play_out(build, bulletins, 1) }

  // The nameplate may rule some of the unsure work in and the rest out, so try each reading.
  readings = telling_serials(bulletins)
  var found = Search {}
  for at, serial in readings {
    invariant every done in readings[..at] {
      every it: Bulletin {
        if could_come_up(it, Build { ..build, serial: done }, bulletins) { found.leads_to(it) }
      }
    }

    found.add(try play_out(Build { ..copy build, serial }, bulletins, readings.size))
  }

  prove every it in bulletins {
    every serial: Serial {
      every modules: List<Module> {
        if build.could_have(serial, modules)
            and comes_up(it, build.found_with(serial, modules), bulletins) {
          found.leads_to(it)
        }
      }
    }
  } by {
    if readings.first_where(other => are_treated_alike(serial, other, bulletins)) is some(tried) {
      alike_serials_lead_alike(it, build.found_with(serial, modules), bulletins, serial, tried)
      prove could_come_up(it, Build { ..build, serial: tried }, bulletins)
    }
  }

  found
}

// Meets the bulletins that are outstanding, those that will be once their swaps are made, and so
// on. Each is taken up once, so this ends even if two bulletins undo each other. It returns none if
// rival swaps multiply the combinations `so_far` to too many.
fn play_out(build: Build, waiting: [Bulletin], so_far: Int) -> Search? {
  require build.serial is not none and so_far >= 1
  claim if result is none and build.unrecorded_types.is_empty() {
    passes_the_limit(build, waiting, so_far)
  }

  claim if result is some(search) { search.keeps_to(build) }
  claim if result is some(search) and build.unrecorded_types.is_empty() {
    search.loose_ends.is_empty() and every it in search.met { comes_up(it, build, waiting) }
  }

  claim if result is some(search) {
    every bulletin: Bulletin {
      if could_come_up(bulletin, build, waiting) { search.leads_to(bulletin) }
    }
  }

  planned = waiting.filter(bulletin => judge(bulletin, build).is_outstanding())
  if planned.all(bulletin => bulletin.remedy == :modify) {
    proof nothing_follows_without_a_swap(build, waiting)
    return Search { met: planned }
  }

  // The serial number is known here, so such a swap hangs on an unrecorded station.
  if planned.any(it => it.remedy != :modify and judge(it, build) == :check_on_site) {
    return stopped_at(build, waiting)
  }

  count = try count_combinations(so_far, planned, build.modules)
  rest = waiting.filter(bulletin => not judge(bulletin, build).is_outstanding())
  futures = after_swaps(planned, build.modules)
  prove every it: Bulletin {
    if could_come_up(it, build, waiting) and not planned.has(it) {
      any modules in futures { could_come_up(it, Build { ..build, modules }, rest) }
    }
  } by {
    sure_swaps_lead_alike(it, build, waiting, planned, rest, futures)
  }

  var found = Search { met: planned }
  for at, modules in futures {
    invariant found.keeps_to(build)
    invariant if build.unrecorded_types.is_empty() {
      found.loose_ends.is_empty() and every it in found.met { comes_up(it, build, waiting) }
    }

    invariant every done in futures[..at] {
      every it: Bulletin {
        if could_come_up(it, Build { ..build, modules: done }, rest) { found.leads_to(it) }
      }
    }

    found.add(try play_out(Build { ..copy build, modules: copy modules }, rest, count))
  }

  found
}

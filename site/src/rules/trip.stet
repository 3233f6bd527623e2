// The outstanding work at one site, and what to pack for it.
import ./ids { SiteId }
import ./jobs { Call, JobCard, calls_for, is_needed, job_cards }
import ./packing { Tally, count_kit, count_part, picks_for }
import ./register { Register }
import ./verdict { judge }

// A kit or a part, and how many to take.
pub data Line { number: Text, name: Text, tally: Tally }
pub data Trip { jobs: List<JobCard>, kits: List<Line>, parts: List<Line> }

// Whether one of the site's machines needs this work, and needs it just this surely.
spec fn is_wanted_at(call: Call, register: Register, site: SiteId) -> Bool {
  any machine in register.machines.values() {
    machine.site == site
      and machine.id == call.machine
      and is_needed(
        call.bulletin,
        call.need,
        register.build_of(machine),
        register.bulletins_by_urgency(),
      )
  }
}

pub fn calls_at(register: Register, site: SiteId) -> List<Call> {
  // No outstanding bulletin on any of the site's machines is left off the trip.
  claim every machine in register.machines.values() {
    every bulletin in register.bulletins.values() {
      if machine.site == site and judge(bulletin, register.build_of(machine)).is_outstanding() {
        any call in result { call.machine == machine.id and call.bulletin == bulletin }
      }
    }
  }

  claim every call in result { is_wanted_at(call, register, site) }
  claim every call: Call {
    if is_wanted_at(call, register, site) { result.has(call) }
  }

  bulletins = register.bulletins_by_urgency()
  machines = register.machines.values().filter(machine => machine.site == site)
  machines.flat_map(machine => calls_for(machine.id, register.build_of(machine), bulletins))
}

pub fn plan_trip(register: Register, site: SiteId) -> Trip {
  calls = calls_at(register, site)
  picks = picks_for(calls)
  kits = register.kits.map((id, kit) => Line {
    number: kit.number,
    name: kit.name,
    tally: count_kit(picks, id),
  })

  parts = register.parts.map((id, part) => Line {
    number: part.number,
    name: part.name,
    tally: count_part(picks, register.kits, id),
  })

  Trip { jobs: job_cards(calls), kits: needed(kits), parts: needed(parts) }
}

fn needed(lines: [Line]) -> List<Line> {
  lines.filter(line => line.tally.total() > 0).sorted_by(line => line.number[..])
}

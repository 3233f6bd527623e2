// The outstanding work at one site, and what to pack for it.
import time
import ./bulletin { Bulletin }
import ./ids { KitId, MachineId, SiteId }
import ./jobs {
  Call, JobCard, Need, are_cards_for, calls_for, is_needed, job_cards, may_be_planned,
}
import ./leaving_out { agenda_for, is_left_out, kept_in, left_out_at }
import ./packing { Pick, Tally, count_kit, count_part, kits_needed, parts_needed, picks_for }
import ./recorded_decisions { keeps_the_limits }
import ./register { Machine, Register }
import ./verdict { judge }

// A kit or a part, and how many to take.
pub data Line { number: Text, name: Text, tally: Tally }

// The jobs that are `left_out` take no kits or parts.
pub data Trip { jobs: List<JobCard>, left_out: List<JobCard>, kits: List<Line>, parts: List<Line> }

// Whether one of the site's machines needs this work, and needs it just this surely.
spec fn is_needed_at(call: Call, register: Register, site: SiteId, day: time.Date) -> Bool {
  any machine in register.machines.values() {
    machine.site == site
      and machine.id == call.machine
      and is_needed(
        call.bulletin,
        call.need,
        register.build_of(machine),
        kept_in(register.bulletins_by_urgency(), register, machine.id, day),
      )
  }
}

// Whether the work is needed at the site, or is one of a forecast's follow-ups too many.
spec fn may_be_planned_at(call: Call, register: Register, site: SiteId, day: time.Date) -> Bool {
  any machine in register.machines.values() {
    machine.site == site
      and machine.id == call.machine
      and may_be_planned(
        call.bulletin,
        call.need,
        register.build_of(machine),
        kept_in(register.bulletins_by_urgency(), register, machine.id, day),
      )
  }
}

// The work that a trip would have if each machine's left-out bulletins didn't exist.
pub fn calls_at(register: Register, site: SiteId, day: time.Date) -> List<Call> {
  // No outstanding bulletin on any of the site's machines is left off the trip undecided.
  claim every machine in register.machines.values() {
    every bulletin in register.bulletins.values() {
      if machine.site == site
          and judge(bulletin, register.build_of(machine)).is_outstanding()
          and not is_left_out(register, machine.id, bulletin, day) {
        any call in result { call.machine == machine.id and call.bulletin == bulletin }
      }
    }
  }

  claim every call in result { may_be_planned_at(call, register, site, day) }
  claim every call: Call {
    if is_needed_at(call, register, site, day) { result.has(call) }
  }

  bulletins = register.bulletins_by_urgency()
  machines = register.machines.values().filter(machine => machine.site == site)
  calls = machines.flat_map(machine => calls_on(register, machine, bulletins, day))
  prove every machine in machines { calls_on(register, machine, bulletins, day) returns _ }
  prove every machine in machines {
    every call in calls_on(register, machine, bulletins, day) { calls.has(call) }
  }

  prove every machine in machines {
    every bulletin in bulletins {
      if judge(bulletin, register.build_of(machine)).is_outstanding()
          and not is_left_out(register, machine.id, bulletin, day) {
        calls.has(Call { machine: machine.id, bulletin, need: :due })
          or calls.has(Call { machine: machine.id, bulletin, need: :if_confirmed })
      }
    }
  }

  calls
}

fn calls_on(
  register: Register,
  machine: Machine,
  bulletins: [Bulletin],
  day: time.Date,
) -> List<Call> {
  spec build = register.build_of(machine)
  spec kept = kept_in(bulletins, register, machine.id, day)
  claim every call in result {
    call.machine == machine.id and may_be_planned(call.bulletin, call.need, build, kept)
  }

  claim every call: Call {
    if call.machine == machine.id and is_needed(call.bulletin, call.need, build, kept) {
      result.has(call)
    }
  }

  claim every bulletin in bulletins {
    if judge(bulletin, build).is_outstanding()
        and not is_left_out(register, machine.id, bulletin, day) {
      result.has(Call { machine: machine.id, bulletin, need: :due })
        or result.has(Call { machine: machine.id, bulletin, need: :if_confirmed })
    }
  }

  calls_for(machine.id, register.build_of(machine), kept_in(bulletins, register, machine.id, day))
}

spec fn has_card(cards: [JobCard], machine: MachineId, bulletin: Bulletin) -> Bool {
  any card in cards { card.job.machine == machine and card.bulletins.has(bulletin) }
}

spec fn takes(card: JobCard, kit: KitId) -> Bool {
  any bulletin in card.bulletins { bulletin.kits.has(kit) }
}

// Whether `listed` has each of the catalog's lines once, apart from those with nothing to take.
spec fn lists_the_needed(listed: [Line], catalog: [Line]) -> Bool {
  is_permutation(
    listed,
    catalog.filter(it => it.tally.due + it.tally.if_confirmed + it.tally.follow_up > 0),
  )
}

pub fn plan_trip(register: Register, site: SiteId, day: time.Date) -> Trip {
  spec expected = agenda_for(calls_at(register, site, day), left_out_at(register, site, day))
  spec wanted = picks_for(expected.packed)
  claim are_cards_for(result.jobs, expected.packed)
  claim are_cards_for(result.left_out, expected.apart)

  // Every outstanding bulletin is on the trip, and is planned unless a decision leaves it out.
  claim every machine in register.machines.values() {
    every bulletin in register.bulletins.values() {
      if machine.site == site and judge(bulletin, register.build_of(machine)).is_outstanding() {
        has_card(result.jobs, machine.id, bulletin)
          or (is_left_out(register, machine.id, bulletin, day)
            and has_card(result.left_out, machine.id, bulletin))
      }
    }
  }

  // From 90 days after its decision, outstanding safety work is planned.
  claim every machine in register.machines.values() {
    every id, bulletin in register.bulletins {
      if machine.site == site
          and bulletin.id == id
          and bulletin.urgency == :safety
          and judge(bulletin, register.build_of(machine)).is_outstanding()
          and keeps_the_limits(register)
          and register.decisions.get((machine.id, id)) is some(decision)
          and time.days_between(decision.day, day) >= 90 {
        not is_left_out(register, machine.id, bulletin, day)
          and has_card(result.jobs, machine.id, bulletin)
      }
    }
  }

  claim if register.decisions.is_empty() {
    expected.packed == calls_at(register, site, day) and result.left_out.is_empty()
  }

  // A kit is counted once for each job on the trip that takes it, however many bulletins say so.
  claim every id, _ in register.kits {
    count_kit(wanted, id).total() == result.jobs.count(card => takes(card, id))
  }

  // The lists that the engineer packs from leave nothing out, and have nothing twice.
  claim lists_the_needed(result.kits, kit_lines(register, wanted))
  claim lists_the_needed(result.parts, part_lines(register, wanted))

  (planned, left_out) = (calls_at(register, site, day), left_out_at(register, site, day))
  agenda = agenda_for(planned, left_out)
  calls = agenda.packed
  picks = picks_for(calls)
  (kits, parts) = (kit_lines(register, picks), part_lines(register, picks))
  (cards, apart) = (job_cards(calls), job_cards(agenda.apart))
  prove every call in planned { has_card(cards, call.machine, call.bulletin) }
  prove every call in left_out {
    has_card(cards, call.machine, call.bulletin) or has_card(apart, call.machine, call.bulletin)
  }

  prove every machine in register.machines.values() {
    every bulletin in register.bulletins.values() {
      if machine.site == site
          and judge(bulletin, register.build_of(machine)).is_outstanding()
          and is_left_out(register, machine.id, bulletin, day) {
        left_out.has(Call { machine: machine.id, bulletin, need: :due })
          or left_out.has(Call { machine: machine.id, bulletin, need: :if_confirmed })
      }
    }
  }

  prove every id, _ in register.kits {
    picks.keys().count(pick => pick.kit == id) == cards.count(card => takes(card, id))
  } by {
    each_card_has_one_pick(calls, picks, cards, id)
  }

  Trip { jobs: cards, left_out: apart, kits: needed(kits), parts: needed(parts) }
}

fn kit_lines(register: Register, picks: Map<Pick, Need>) -> List<Line> {
  claim result.size == register.kits.size
  claim every at, kit in register.kits.entry_list() {
    result[at].number == kit.value.number
      and result[at].name == kit.value.name
      and result[at].tally.due == kits_needed(picks, kit.key, :due)
      and result[at].tally.if_confirmed == kits_needed(picks, kit.key, :if_confirmed)
      and result[at].tally.follow_up == kits_needed(picks, kit.key, :follow_up)
  }

  register.kits.map((id, kit) => Line {
    number: kit.number,
    name: kit.name,
    tally: count_kit(picks, id),
  })
}

fn part_lines(register: Register, picks: Map<Pick, Need>) -> List<Line> {
  claim result.size == register.parts.size
  claim every at, part in register.parts.entry_list() {
    result[at].number == part.value.number
      and result[at].name == part.value.name
      and result[at].tally.due == parts_needed(picks, register.kits, part.key, :due)
      and result[at].tally.if_confirmed
        == parts_needed(picks, register.kits, part.key, :if_confirmed)
      and result[at].tally.follow_up == parts_needed(picks, register.kits, part.key, :follow_up)
  }

  register.parts.map((id, part) => Line {
    number: part.number,
    name: part.name,
    tally: count_part(picks, register.kits, id),
  })
}

fn needed(lines: [Line]) -> List<Line> {
  claim lists_the_needed(result, lines)

  lines.filter(line => line.tally.total() > 0).sorted_by(line => line.number[..])
}

// The picks of a kit pair off with the cards that take it, so neither outnumbers the other.
proof fn each_card_has_one_pick(
  calls: [Call],
  picks: Map<Pick, Need>,
  cards: [JobCard],
  kit: KitId,
) {
  require picks_for(calls) returns _ and identical(picks_for(calls), picks)
  require are_cards_for(cards, calls)
  claim picks.keys().count(pick => pick.kit == kit) == cards.count(card => takes(card, kit))

  packed = picks.keys().filter(pick => pick.kit == kit)
  takers = cards.filter(card => takes(card, kit))
  prove every pick in packed {
    any card in takers { card.job == pick.job }
  }

  prove every card in takers { picks.has(Pick { job: card.job, kit }) }
  pigeonhole(packed, pick => pick.job, takers.map(card => card.job))
  pigeonhole(takers, card => Pick { job: card.job, kit }, packed)
}

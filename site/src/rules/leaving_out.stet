// The bulletins that a customer's decisions keep off a trip, and those of them that a planned swap
// will close anyway.
import time { days_between }
import ./bulletin { Bulletin }
import ./ids { MachineId, SiteId }
import ./jobs { Call, is_outstanding_as, outstanding_calls }
import ./recorded_decisions { keeps_the_limits }
import ./register { Machine, Register }

pub fn is_left_out(
  register: Register,
  machine: MachineId,
  bulletin: Bulletin,
  day: time.Date,
) -> Bool {
  claim result
    == (register.decisions.get((machine, bulletin.id)) is some(it) and match it.stance {
      :declined => true
      :put_off(until) => until.is_after(day)
    })

  // Safety work is never left out of a trip that's 90 days or more after its decision.
  claim if result
      and keeps_the_limits(register)
      and register.bulletins.get(bulletin.id) == bulletin
      and bulletin.urgency == :safety {
    register.decisions.get((machine, bulletin.id)) is some(it) and days_between(it.day, day) < 90
  }

  decision = register.decisions.get((machine, bulletin.id)) else return false
  :put_off(until) = decision.stance else return true
  days_between(day, until) > 0
}

// The bulletins that a trip on this day goes by, for one machine.
pub fn kept_in(
  bulletins: [Bulletin],
  register: Register,
  machine: MachineId,
  day: time.Date,
) -> List<Bulletin> {
  claim every it: Bulletin {
    result.has(it) == (bulletins.has(it) and not is_left_out(register, machine, it, day))
  }

  claim if register.decisions.is_empty() { result == bulletins }

  bulletins.filter(it => not is_left_out(register, machine, it, day))
}

spec fn is_left_out_on(
  call: Call,
  register: Register,
  machine: Machine,
  bulletins: [Bulletin],
  day: time.Date,
) -> Bool {
  call.machine == machine.id
    and bulletins.has(call.bulletin)
    and is_left_out(register, machine.id, call.bulletin, day)
    and is_outstanding_as(call.bulletin, call.need, register.build_of(machine))
}

// The calls that the left-out bulletins would have made.
pub fn left_out_at(register: Register, site: SiteId, day: time.Date) -> List<Call> {
  claim every call: Call {
    result.has(call) == any machine in register.machines.values() {
      machine.site == site
        and is_left_out_on(call, register, machine, register.bulletins.values(), day)
    }
  }

  claim if register.decisions.is_empty() { result.is_empty() }

  bulletins = register.bulletins_by_urgency()
  machines = register.machines.values().filter(machine => machine.site == site)
  machines.flat_map(machine => left_out_on(register, machine, bulletins, day))
}

fn left_out_on(
  register: Register,
  machine: Machine,
  bulletins: [Bulletin],
  day: time.Date,
) -> List<Call> {
  claim every call: Call {
    result.has(call) == is_left_out_on(call, register, machine, bulletins, day)
  }

  left_out = bulletins.filter(it => is_left_out(register, machine.id, it, day))
  if left_out.is_empty() { return [] }  // Finding the machine's modules is slow.
  outstanding_calls(machine.id, register.build_of(machine), left_out)
}

// The calls that a trip packs for, and those that it lists apart.
pub data Agenda { packed: List<Call>, apart: List<Call> }

spec fn has_job_of(calls: [Call], call: Call) -> Bool {
  any it in calls { it.job() == call.job() }
}

// Whether `rider` is the left-out `call`, in the less sure of its own column and its job's.
spec fn rides_as(rider: Call, call: Call, planned: [Call]) -> Bool {
  any surest in planned {
    surest.job() == call.job()
      and (every it in planned {
        it.job() != call.job() or not it.need.is_surer_than(surest.need)
      })
      and rider.machine == call.machine
      and rider.bulletin == call.bulletin
      and rider.need == if surest.need.is_surer_than(call.need) { call.need } else { surest.need }
  }
}

// A planned swap closes the left-out bulletins that call for it too, so it takes their kits.
pub fn agenda_for(planned: [Call], left_out: [Call]) -> Agenda {
  claim every call in planned { result.packed.has(call) }
  claim every call in left_out {
    if has_job_of(planned, call) {
      any it in result.packed { rides_as(it, call, planned) }
    }
  }

  claim every it in result.packed {
    planned.has(it) or any call in left_out { rides_as(it, call, planned) }
  }

  claim every call: Call {
    result.apart.has(call) == (left_out.has(call) and not has_job_of(planned, call))
  }

  claim if left_out.is_empty() { result.packed == planned and result.apart.is_empty() }

  Agenda {
    packed: planned + left_out.filter_map(call => as_rider(call, planned)),
    apart: left_out.filter(call => as_rider(call, planned) is none),
  }
}

fn as_rider(call: Call, planned: [Call]) -> Call? {
  claim if result is some(rider) {
    rides_as(rider, call, planned)
  } else {
    not has_job_of(planned, call)
  }

  surest = try planned.filter(it => it.job() == call.job()).min_by(it => Int(it.need))
  if call.need.is_surer_than(surest.need) { Call { ..call, need: surest.need } } else { call }
}

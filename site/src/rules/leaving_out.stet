// The bulletins that a customer's decisions keep off a trip, and those of them that a planned swap
// will close anyway.
import time { days_between }
import ./bulletin { Bulletin }
import ./ids { MachineId, SiteId }
import ./jobs { Call, JobCard, outstanding_calls }
import ./register { Machine, Register }

pub fn is_left_out(
  register: Register,
  machine: MachineId,
  bulletin: Bulletin,
  day: time.Date,
) -> Bool {
  decision = register.decisions.get((machine, bulletin.id)) else return false
  :put_off(until) = decision.stance else return true
  days_between(day, until) > 0
}

// The bulletins that a trip on this day goes by, for one machine.
pub fn kept_in(
  bulletins: [Bulletin],
  register: Register,
  machine: MachineId,
  day: time.Date,
) -> List<Bulletin> {
  bulletins.filter(it => not is_left_out(register, machine, it, day))
}

// The calls that the left-out bulletins would have made.
pub fn left_out_at(register: Register, site: SiteId, day: time.Date) -> List<Call> {
  bulletins = register.bulletins_by_urgency()
  machines = register.machines.values().filter(machine => machine.site == site)
  machines.flat_map(machine => left_out_on(register, machine, bulletins, day))
}

fn left_out_on(
  register: Register,
  machine: Machine,
  bulletins: [Bulletin],
  day: time.Date,
) -> List<Call> {
  left_out = bulletins.filter(it => is_left_out(register, machine.id, it, day))
  if left_out.is_empty() { return [] }  // Finding the machine's modules is slow.
  outstanding_calls(machine.id, register.build_of(machine), left_out)
}

// The left-out calls whose swap is planned for another bulletin. None is surer than that job.
pub fn riders(left_out: [Call], planned: [JobCard]) -> List<Call> {
  left_out.filter_map(call => {
    card = try planned.first_where(it => it.job == call.job())
    Call { ..call, need: if call.need.is_surer_than(card.need) { card.need } else { call.need } }
  })
}

// The others.
pub fn set_apart(left_out: [Call], planned: [JobCard]) -> List<Call> {
  left_out.filter(call => planned.all(card => card.job != call.job()))
}

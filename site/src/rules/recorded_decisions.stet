// The decisions that a register has on record: making them, taking them back, and ending those that
// don't outlast a change. A decision is recorded for a machine and a bulletin, so no module can
// take it elsewhere.
import time { days_between }
import ./bulletin { Bulletin }
import ./decision { Decision }
import ./history { Entry }
import ./ids { BulletinId, MachineId }
import ./jobs { Job, job_of }
import ./links { is_filed_by_id }
import ./refusal { Refusal }
import ./register { Register }
import ./verdict { Build, judge }

// What a decision is about.
pub type Subject = (MachineId, BulletinId)

pub spec fn is_outstanding(subject: Subject, register: Register) -> Bool {
  register.machines.get(subject.0) is some(machine)
    and register.bulletins.get(subject.1) is some(bulletin)
    and judge(bulletin, register.build_of(machine)).is_outstanding()
}

// Whether this is one of the job's outstanding bulletins, on the job's machine.
pub spec fn is_part_of(subject: Subject, job: Job, register: Register) -> Bool {
  is_outstanding(subject, register)
    and register.bulletins.get(subject.1) is some(bulletin)
    and job_of(subject.0, bulletin) == job
}

// The bulletins that a decision about this job goes on.
pub fn outstanding_for(register: Register, job: Job) -> List<Bulletin> {
  claim if is_filed_by_id(register) {
    every it in result {
      register.bulletins.get(it.id) == it and is_part_of((job.machine, it.id), job, register)
    }
  }

  claim every id, it in register.bulletins {
    if is_part_of((job.machine, id), job, register) { result.has(it) }
  }

  machine = register.machines.get(job.machine) else return []
  build = register.build_of(machine)
  register.bulletins_by_urgency()
    .filter(it => job_of(job.machine, it) == job and judge(it, build).is_outstanding())
}

pub spec fn can_be_made(
  decision: Decision,
  job: Job,
  register: Register,
  today: time.Date,
) -> Bool {
  days_between(decision.day, today) >= 0
    and (any id, _ in register.bulletins { is_part_of((job.machine, id), job, register) })
    and every id, it in register.bulletins {
      if is_part_of((job.machine, id), job, register) { decision.is_allowed_for(it) }
    }
}

pub fn decide(edit register: Register, job: Job, decision: Decision, today: time.Date) -> Entry {
  claim identical(register, Register { ..old register, decisions: register.decisions })
  claim if is_filed_by_id(old register) {
    succeeds == can_be_made(decision, job, old register, today)
  }

  claim if succeeds { result.machine == job.machine }
  claim if succeeds and is_filed_by_id(old register) {
    every subject: Subject {
      register.decisions.get(subject)
        == if is_part_of(subject, job, old register) {
          some(decision)
        } else {
          (old register.decisions).get(subject)
        }
    }
  }

  bulletins = outstanding_for(register, job)
  if bulletins.is_empty() { fail Refusal.changed_since_opened }
  if days_between(today, decision.day) > 0 {
    fail Refusal.contradiction("The day decided has to be today or earlier.")
  }

  for bulletin in bulletins {
    if decision.objection(bulletin) is some(why) { fail Refusal.contradiction(why) }
  }

  for at, bulletin in bulletins {
    invariant every subject: Subject {
      register.decisions.get(subject)
        == if subject.0 == job.machine and any it in bulletins[..at] { it.id == subject.1 } {
          some(decision)
        } else {
          (old register.decisions).get(subject)
        }
    }

    register.decisions[(job.machine, bulletin.id)] = decision
  }

  Entry { day: decision.day, machine: job.machine, modules: [], text: account(decision, bulletins) }
}

pub fn take_back(edit register: Register, job: Job, today: time.Date) -> Entry {
  claim identical(register, Register { ..old register, decisions: register.decisions })
  claim if succeeds { result.machine == job.machine }
  claim if succeeds and is_filed_by_id(old register) {
    every subject: Subject {
      register.decisions.get(subject)
        == if is_part_of(subject, job, old register) {
          none
        } else {
          (old register.decisions).get(subject)
        }
    }
  }

  bulletins =
    outstanding_for(register, job).filter(it => register.decisions.has((job.machine, it.id)))
  if bulletins.is_empty() { fail Refusal.already_done }
  register.decisions.retain(
    (subject, _) => subject.0 != job.machine or bulletins.all(it => it.id != subject.1)
  )

  text = "The decision on {numbers_of(bulletins)} was taken back."
  Entry { day: today, machine: job.machine, modules: [], text }
}

fn account(decision: Decision, bulletins: [Bulletin]) -> Text {
  what = match decision.stance {
    :declined => "declined {numbers_of(bulletins)}"
    :put_off(until) => "put off {numbers_of(bulletins)} until {in_words(until)}"
  }

  reason = if decision.reason.is_empty() { "" } else { " Reason: {decision.reason}" }
  "{decision.by} {what}.{reason}"
}

fn numbers_of(bulletins: [Bulletin]) -> Text { bulletins.map(it => it.number).join(" and ") }

// An entry is saved as text, so its dates can't follow the reader's language.
fn in_words(day: time.Date) -> Text { "{day.day} {time.month_names[day.month - 1]} {day.year}" }

pub spec fn outlasts(subject: Subject, before: Register, after: Register) -> Bool {
  is_outstanding(subject, after)
    and before.bulletins.get(subject.1) is some(was)
    and after.bulletins.get(subject.1) is some(now)
    and now.target == was.target
    and now.remedy == was.remedy
    and not (now.urgency == :safety and was.urgency != :safety)
    and not (now.urgency == :mandatory and was.urgency == :recommended)
    and after.customer_of(subject.0) == before.customer_of(subject.0)
}

// The decisions of `after` that outlast the change from `before`.
pub fn lasting(before: Register, after: Register) -> Map<Subject, Decision> {
  claim every subject: Subject {
    result.get(subject)
      == if outlasts(subject, before, after) { after.decisions.get(subject) } else { none }
  }

  still_outstanding(after).filter((subject, _) => has_same_terms(subject, before, after))
}

fn still_outstanding(register: Register) -> Map<Subject, Decision> {
  claim every subject: Subject {
    result.get(subject)
      == if is_outstanding(subject, register) { register.decisions.get(subject) } else { none }
  }

  // Finding a machine's modules is slow, so it's done once for all of its decisions.
  deciding = Set.of(register.decisions.map((subject, _) => subject.0))
  var builds = Map<MachineId, Build>()
  for id, machine in register.machines {
    invariant every done, build in builds {
      register.machines.get(done) is some(it) and build == register.build_of(it)
    }

    invariant every done, _ in register.machines {
      _rest.has(done) or not deciding.has(done) or builds.has(done)
    }

    if deciding.has(id) { builds[id] = register.build_of(machine) }
  }

  register.decisions.filter(
    (subject, _) => builds.get(subject.0) is some(build)
      and register.bulletins.get(subject.1) is some(bulletin)
      and judge(bulletin, build).is_outstanding()
  )
}

// Whether the same customer is still being asked for the same work, and no more urgently.
fn has_same_terms(subject: Subject, before: Register, after: Register) -> Bool {
  before.bulletins.get(subject.1) is some(was)
    and after.bulletins.get(subject.1) is some(now)
    and (now.target, now.remedy) == (was.target, was.remedy)
    and Int(now.urgency) >= Int(was.urgency)
    and after.customer_of(subject.0) == before.customer_of(subject.0)
}

// Each decision is one that its bulletin allows.
pub spec fn keeps_the_limits(register: Register) -> Bool {
  every subject, decision in register.decisions {
    register.machines.has(subject.0)
      and register.bulletins.get(subject.1) is some(bulletin)
      and decision.is_allowed_for(bulletin)
  }
}

pub fn are_allowed(register: Register) -> Bool {
  claim result == keeps_the_limits(register)

  register.decisions.all(
    (subject, decision) => register.machines.has(subject.0)
      and register.bulletins.get(subject.1) is some(bulletin)
      and decision.objection(bulletin) is none
  )
}

// Whether each is for outstanding work, and has been made by now. A later date would stretch the
// limit on safety work, but a backup from another time zone may be a day ahead.
pub fn are_current(register: Register, today: time.Date) -> Bool {
  still_outstanding(register).size == register.decisions.size
    and register.decisions.all((_, decision) => days_between(today, decision.day) <= 1)
}

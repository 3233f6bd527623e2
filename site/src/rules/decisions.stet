// Making decisions, taking them back, and ending those that a change has overtaken. A decision is
// recorded for a machine and a bulletin, so no module can take it elsewhere.
import time { days_between }
import ./bulletin { Bulletin }
import ./decision { Decision }
import ./history { Entry }
import ./ids { BulletinId, MachineId }
import ./jobs { Job, job_of }
import ./refusal { Refusal }
import ./register { Register }
import ./verdict { Build, judge }

// What a decision is about.
pub type Subject = (MachineId, BulletinId)

// The bulletins that a decision about this job goes on.
pub fn outstanding_for(register: Register, job: Job) -> List<Bulletin> {
  machine = register.machines.get(job.machine) else return []
  build = register.build_of(machine)
  register.bulletins_by_urgency()
    .filter(it => job_of(job.machine, it) == job and judge(it, build).is_outstanding())
}

pub fn decide(edit register: Register, job: Job, decision: Decision, today: time.Date) -> Entry {
  bulletins = outstanding_for(register, job)
  if bulletins.is_empty() { fail Refusal.overtaken }
  if days_between(today, decision.day) > 0 {
    fail Refusal.contradiction("The day decided has to be today or earlier.")
  }

  for bulletin in bulletins {
    if decision.objection(bulletin) is some(why) { fail Refusal.contradiction(why) }
  }

  for bulletin in bulletins { register.decisions[(job.machine, bulletin.id)] = decision }

  Entry { day: decision.day, machine: job.machine, modules: [], text: account(decision, bulletins) }
}

pub fn take_back(edit register: Register, job: Job, today: time.Date) -> Entry {
  bulletins =
    outstanding_for(register, job).filter(it => register.decisions.has((job.machine, it.id)))
  if bulletins.is_empty() { fail Refusal.already_done }
  for bulletin in bulletins { register.decisions.swap_remove((job.machine, bulletin.id)) }

  text = "The decision on {numbers_of(bulletins)} was taken back."
  Entry { day: today, machine: job.machine, modules: [], text }
}

fn account(decision: Decision, bulletins: [Bulletin]) -> Text {
  what = match decision.stance {
    :declined => "declined {numbers_of(bulletins)}"
    :put_off(until) => "put off {numbers_of(bulletins)} until {in_words(until)}"
  }

  reason = if decision.reason.is_empty() { "" } else { " Reason: {decision.reason}" }
  "{decision.by} {what}.{reason}"
}

fn numbers_of(bulletins: [Bulletin]) -> Text { bulletins.map(it => it.number).join(" and ") }

// An entry is saved as text, so its dates can't follow the reader's language.
fn in_words(day: time.Date) -> Text { "{day.day} {time.month_names[day.month - 1]} {day.year}" }

// The decisions of `after` that outlast the change from `before`.
pub fn lasting(before: Register, after: Register) -> Map<Subject, Decision> {
  still_outstanding(after).filter((subject, _) => has_same_terms(subject, before, after))
}

fn still_outstanding(register: Register) -> Map<Subject, Decision> {
  // Finding a machine's modules is slow, so it's done once for all of its decisions.
  deciding = Set.of(register.decisions.map((subject, _) => subject.0))
  var builds = Map<MachineId, Build>()
  for id, machine in register.machines {
    if deciding.has(id) { builds[id] = register.build_of(machine) }
  }

  register.decisions.filter(
    (subject, _) => builds.get(subject.0) is some(build)
      and register.bulletins.get(subject.1) is some(bulletin)
      and judge(bulletin, build).is_outstanding()
  )
}

// Whether the same customer is still being asked for the same work, and no more urgently.
fn has_same_terms(subject: Subject, before: Register, after: Register) -> Bool {
  before.bulletins.get(subject.1) is some(was)
    and after.bulletins.get(subject.1) is some(now)
    and (now.target, now.remedy) == (was.target, was.remedy)
    and Int(now.urgency) >= Int(was.urgency)
    and after.customer_of(subject.0) == before.customer_of(subject.0)
}

// Whether each decision is one that its bulletin allows.
pub fn are_allowed(register: Register) -> Bool {
  register.decisions.all(
    (subject, decision) => register.machines.has(subject.0)
      and register.bulletins.get(subject.1) is some(bulletin)
      and decision.objection(bulletin) is none
  )
}

// Whether each is for outstanding work, and has been made by now. A later date would stretch the
// limit on safety work, but a backup from another time zone may be a day ahead.
pub fn are_current(register: Register, today: time.Date) -> Bool {
  still_outstanding(register).size == register.decisions.size
    and register.decisions.all((_, decision) => days_between(today, decision.day) <= 1)
}

// Turns a machine's outstanding bulletins into jobs. Several bulletins may call for one job.
import ./bulletin { Bulletin, Serial }
import ./ids { BulletinId, MachineId, TypeId }
import ./look_ahead/follow_up { could_come_up }
import ./look_ahead/forecast { forecast, is_forecast_exactly, may_be_listed }
import ./verdict { Build, judge }

// How sure it is that something will be needed. The surest comes first.
pub table Need | label: Str {
  due          | "Due"
  if_confirmed | "Check on site"
  follow_up    | "Follow-up"
}

pub fn Need.is_surer_than(self, other: Need) -> Bool {
  claim result == (self != other and (self == :due or other == :follow_up))

  Int(self) < Int(other)
}

pub type Work = swap(from: TypeId, to: TypeId) | modify(BulletinId)
pub data Job { machine: MachineId, work: Work }

// One bulletin's call for work on one machine.
pub data Call { machine: MachineId, bulletin: Bulletin, need: Need }

pub fn Call.job(self) -> Job { job_of(@machine, @bulletin) }

pub fn job_of(machine: MachineId, bulletin: Bulletin) -> Job {
  work: Work = match bulletin.remedy {
    :swap(replacement) => :swap(bulletin.target, replacement)
    :modify => :modify(bulletin.id)
  }

  Job { machine, work }
}

// Two bulletins share a job just when they call for the same swap on the same machine.
pub proof fn only_the_same_swap_is_shared(one: Call, other: Call) {
  require one.bulletin.id != other.bulletin.id
  claim (one.job() == other.job())
    == (one.machine == other.machine
      and one.bulletin.remedy is :swap(_)
      and one.bulletin.remedy == other.bulletin.remedy
      and one.bulletin.target == other.bulletin.target)
}

// Whether a trip should have this bulletin for this machine, and be this sure of it.
pub spec fn is_needed(bulletin: Bulletin, need: Need, build: Build, bulletins: [Bulletin]) -> Bool {
  bulletins.has(bulletin) and match need {
    :due => judge(bulletin, build) == :open
    :if_confirmed => judge(bulletin, build) == :check_on_site
    :follow_up =>
      not judge(bulletin, build).is_outstanding() and could_come_up(bulletin, build, bulletins)
  }
}

// A machine with an unrecorded station, or too many combinations, may get needless follow-ups.
pub spec fn may_be_planned(
  bulletin: Bulletin,
  need: Need,
  build: Build,
  bulletins: [Bulletin],
) -> Bool {
  claim if is_forecast_exactly(build, bulletins) {
    result == is_needed(bulletin, need, build, bulletins)
  }

  if need != :follow_up { return is_needed(bulletin, need, build, bulletins) }
  bulletins.has(bulletin)
    and not judge(bulletin, build).is_outstanding()
    and may_be_listed(bulletin, build, bulletins)
}

// What's outstanding on a machine, and then what doing that work would open.
pub fn calls_for(machine: MachineId, build: Build, bulletins: [Bulletin]) -> List<Call> {
  claim every bulletin in bulletins {
    if judge(bulletin, build) == :open { result.has(Call { machine, bulletin, need: :due }) }
  }

  claim every bulletin in bulletins {
    if judge(bulletin, build) == :check_on_site {
      result.has(Call { machine, bulletin, need: :if_confirmed })
    }
  }

  claim every bulletin in bulletins {
    if is_needed(bulletin, :follow_up, build, bulletins) {
      result.has(Call { machine, bulletin, need: :follow_up })
    }
  }

  claim every call in result {
    call.machine == machine and may_be_planned(call.bulletin, call.need, build, bulletins)
  }

  opened = forecast(build, bulletins)
  later = bulletins.filter(it => opened.has(it) and not judge(it, build).is_outstanding())

  outstanding_calls(machine, build, bulletins)
    + later.map(bulletin => Call { machine, bulletin, need: :follow_up })
}

pub spec fn is_outstanding_as(bulletin: Bulletin, need: Need, build: Build) -> Bool {
  (need == :due and judge(bulletin, build) == :open)
    or (need == :if_confirmed and judge(bulletin, build) == :check_on_site)
}

pub fn outstanding_calls(machine: MachineId, build: Build, bulletins: [Bulletin]) -> List<Call> {
  claim every call: Call {
    result.has(call)
      == (call.machine == machine
        and bulletins.has(call.bulletin)
        and is_outstanding_as(call.bulletin, call.need, build))
  }

  open = bulletins.filter(bulletin => judge(bulletin, build) == :open)
  unsure = bulletins.filter(bulletin => judge(bulletin, build) == :check_on_site)

  open.map(bulletin => Call { machine, bulletin, need: :due })
    + unsure.map(bulletin => Call { machine, bulletin, need: :if_confirmed })
}

// Whatever the nameplate turns out to say, the work that it leads to was on the trip.
pub proof fn an_unknown_serial_hides_no_call(
  bulletin: Bulletin,
  need: Need,
  build: Build,
  bulletins: [Bulletin],
  found: Serial,
) {
  require build.serial is none
  require is_needed(bulletin, need, Build { ..build, serial: found }, bulletins)
  claim is_needed(bulletin, :due, build, bulletins)
    or is_needed(bulletin, :if_confirmed, build, bulletins)
    or is_needed(bulletin, :follow_up, build, bulletins)
}

// A job as an engineer reads it, with all the bulletins that call for it.
pub data JobCard { key job: Job, target: TypeId, need: Need, bulletins: List<Bulletin> }

pub spec fn JobCard.shows(self, call: Call) -> Bool {
  @job == call.job() and @bulletins.has(call.bulletin) and not call.need.is_surer_than(@need)
}

pub spec fn JobCard.shows_only(self, calls: [Call]) -> Bool {
  (any call in calls { call.job() == @job and call.need == @need })
    and every bulletin in @bulletins {
      any call in calls { call.job() == @job and call.bulletin == bulletin }
    }
}

// Each job has one card, with all of its bulletins, and is as sure as the surest of them.
pub spec fn are_cards_for(cards: [JobCard], calls: [Call]) -> Bool {
  cards.all_distinct(card => card.job)
    and (every call in calls {
      any card in cards { card.shows(call) }
    })
    and (every card in cards { card.shows_only(calls) })
}

pub fn job_cards(calls: [Call]) -> List<JobCard> {
  claim are_cards_for(result, calls)

  var cards = Map<Job, JobCard>()
  for at, call in calls {
    invariant every job, it in cards { it.job == job and it.shows_only(calls) }
    invariant every done in calls[..at] { cards.get(done.job()) is some(it) and it.shows(done) }

    blank = JobCard {
      job: call.job(),
      target: call.bulletin.target,
      need: call.need,
      bulletins: [],
    }

    edit card = cards.get_or_insert(call.job(), blank)
    card.bulletins.push(call.bulletin)
    if call.need.is_surer_than(card.need) { card.need = call.need }
  }

  cards.values()
}

// The replacement, if some other job swaps out the very module that this one is for.
pub fn JobCard.rival_swap(self, cards: [JobCard]) -> TypeId? {
  for other in cards {
    if other.job == @job or other.job.machine != @job.machine { continue }
    if other.job.work is :swap(from, to) and from == @target { return to }
  }

  none
}

// Turns a machine's outstanding bulletins into jobs. Several bulletins may call for one job.
import ./bulletin { Bulletin, Serial, telling_serials }
import ./ids { BulletinId, MachineId, TypeId }
import ./inventory { Module }
import ./verdict { Build, judge }

// How sure it is that something will be needed. The surest comes first.
pub table Need | label: Str {
  due          | "Due"
  if_confirmed | "Check on site"
  follow_up    | "Follow-up"
}

pub fn Need.is_surer_than(self, other: Need) -> Bool {
  claim result == (self != other and (self == :due or other == :follow_up))

  Int(self) < Int(other)
}

pub type Work = swap(from: TypeId, to: TypeId) | modify(BulletinId)
pub data Job { machine: MachineId, work: Work }

// One bulletin's call for work on one machine.
pub data Call { machine: MachineId, bulletin: Bulletin, need: Need }

pub fn Call.job(self) -> Job {
  work: Work = match @bulletin.remedy {
    :swap(replacement) => :swap(@bulletin.target, replacement)
    :modify => :modify(@bulletin.id)
  }

  Job { machine: @machine, work }
}

// Two bulletins share a job just when they call for the same swap on the same machine.
pub proof fn only_the_same_swap_is_shared(one: Call, other: Call) {
  require one.bulletin.id != other.bulletin.id
  claim (one.job() == other.job())
    == (one.machine == other.machine
      and one.bulletin.remedy is :swap(_)
      and one.bulletin.remedy == other.bulletin.remedy
      and one.bulletin.target == other.bulletin.target)
}

// What's outstanding on a machine, and then what doing that work would open.
pub fn calls_for(machine: MachineId, build: Build, bulletins: [Bulletin]) -> List<Call> {
  claim every bulletin in bulletins {
    if judge(bulletin, build) == :open { result.has(Call { machine, bulletin, need: :due }) }
  }

  claim every bulletin in bulletins {
    if judge(bulletin, build) == :check_on_site {
      result.has(Call { machine, bulletin, need: :if_confirmed })
    }
  }

  claim every call in result {
    if call.need == :due { judge(call.bulletin, build) == :open }
  }

  open = bulletins.filter(bulletin => judge(bulletin, build) == :open)
  unsure = bulletins.filter(bulletin => judge(bulletin, build) == :check_on_site)

  // The nameplate may rule some of the unsure work in and the rest out, so try each reading.
  readings: List<Serial> = if build.serial is some(serial) {
    [serial]
  } else {
    telling_serials(bulletins)
  }

  opened = readings.flat_map(serial => forecast(Build { ..copy build, serial }, bulletins))
  later = bulletins.filter(it => opened.has(it) and not judge(it, build).is_outstanding())

  open.map(bulletin => Call { machine, bulletin, need: :due })
    + unsure.map(bulletin => Call { machine, bulletin, need: :if_confirmed })
    + later.map(bulletin => Call { machine, bulletin, need: :follow_up })
}

// The bulletins that are open, those that open once their swaps are made, and so on. Each is taken
// up once, so this ends even if two bulletins undo each other.
fn forecast(build: Build, waiting: [Bulletin]) -> List<Bulletin> {
  planned = waiting.filter(bulletin => judge(bulletin, build) == :open)
  if planned.all(bulletin => bulletin.remedy == :modify) { return planned }
  rest = waiting.filter(bulletin => judge(bulletin, build) != :open)
  planned + after_swaps(planned, build).flat_map(future => forecast(future, rest))
}

// If two bulletins want different replacements for one module, there's a result for each choice.
fn after_swaps(planned: [Bulletin], build: Build) -> List<Build> {
  var futures: List<Build> = [build]
  for at, module in build.modules {
    choices = replacements_for(module, planned)
    if choices.is_empty() { continue }
    futures = futures.flat_map(future => choices.map(type_id => with_new(future, at, type_id)))
  }

  futures
}

fn replacements_for(module: Module, planned: [Bulletin]) -> List<TypeId> {
  var types = List<TypeId>()
  for bulletin in planned {
    if bulletin.target == module.type_id and bulletin.remedy is :swap(id) and not types.has(id) {
      types.push(id)
    }
  }

  types
}

fn with_new(build: Build, at: Int, type_id: TypeId) -> Build {
  var future = build
  future.modules[at] = Module { ..build.modules[at], type_id, modifications: [] }
  future
}

// A job as an engineer reads it, with all the bulletins that call for it.
pub data JobCard { key job: Job, target: TypeId, need: Need, bulletins: List<Bulletin> }

pub fn job_cards(calls: [Call]) -> List<JobCard> {
  var cards = Map<Job, JobCard>()
  for call in calls {
    blank = JobCard {
      job: call.job(),
      target: call.bulletin.target,
      need: call.need,
      bulletins: [],
    }

    edit card = cards.get_or_insert(call.job(), blank)
    card.bulletins.push(call.bulletin)
    if call.need.is_surer_than(card.need) { card.need = call.need }
  }

  cards.values()
}

// The replacement, if some other job swaps out the very module that this one is for.
pub fn JobCard.rival_swap(self, cards: [JobCard]) -> TypeId? {
  for other in cards {
    if other.job == @job or other.job.machine != @job.machine { continue }
    if other.job.work is :swap(from, to) and from == @target { return to }
  }

  none
}

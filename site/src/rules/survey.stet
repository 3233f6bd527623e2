// A machine with all its answers worked out, ready to be drawn.
import ./bulletin { Bulletin }
import ./catalog { Station }
import ./inventory { Module }
import ./register { Machine, Register }
import ./verdict { Build, Standing, Verdict, judge, standing }

// What `judge` says of one bulletin on the machine.
pub data Judgment { bulletin: Bulletin, verdict: Verdict }

pub data Survey {
  machine: Machine,
  build: Build,
  unrecorded_stations: List<Station>,
  standing: Standing,
  judgments: List<Judgment>,
}

pub fn survey_of(register: Register, machine: Machine) -> Survey {
  claim (result.standing == :check_on_site)
    == (machine.serial is none or any it in result.judgments { it.verdict == :check_on_site })
  claim if result.standing == :clear {
    every bulletin in register.bulletins.values() {
      not judge(bulletin, register.build_of(machine)).is_outstanding()
    }
  }

  claim result.standing == standing(register.bulletins.values(), register.build_of(machine))

  claim every it: Station {
    result.unrecorded_stations.has(it) == not register.is_recorded(machine.id, it)
  }

  // Each bulletin is listed once, with its verdict for today's modules.
  claim result.machine == machine and result.build == register.build_of(machine)
  claim is_permutation(result.judgments.map(it => it.bulletin), register.bulletins.values())
  claim every it in result.judgments { it.verdict == judge(it.bulletin, result.build) }

  (build, bulletins) = (register.build_of(machine), register.bulletins_by_urgency())
  judgments = bulletins.map(bulletin => Judgment { bulletin, verdict: judge(bulletin, build) })
  unrecorded_stations = register.unrecorded_stations(machine.id, build.modules)
  Survey { machine, standing: standing(bulletins, build), build, unrecorded_stations, judgments }
}

pub fn Survey.open(self) -> List<Bulletin> {
  claim result.size == @judgments.count(it => it.verdict == :open)
  claim every bulletin: Bulletin {
    result.has(bulletin) == @judgments.has(Judgment { bulletin, verdict: :open })
  }

  @judgments.filter(judgment => judgment.verdict == :open).map(judgment => judgment.bulletin)
}

pub fn Survey.open_for_safety(self) -> Int {
  @open().count(bulletin => bulletin.urgency == :safety)
}

// The unrecorded stations that any bulletin hangs on.
pub fn Survey.stations_to_check(self) -> List<Station> {
  wanted = @judgments.flat_map(it => @build.stations_to_check(it.bulletin))
  @unrecorded_stations.filter(station => wanted.has(station))
}

pub table Condition | label: Str {
  open              | "work due"
  check_on_site     | "check on site"
  modified          | "modified"
  plain             | "nothing due"
  vacant            | "empty"
  unrecorded        | "not recorded"
}

pub fn Survey.module_at(self, station: Station) -> Module? {
  claim if result is some(it) { @build.modules.has(it) and it.station == station }
  claim if result is none {
    every it in @build.modules { it.station != station }
  }

  @build.modules.first_where(module => module.station == station)
}

pub fn Survey.condition_at(self, station: Station) -> Condition {
  // The drawing marks a station just when some bulletin is outstanding on its module.
  claim (result is :open | :check_on_site)
    == (@module_at(station) is some(fitted) and any it in @judgments {
      it.bulletin.target == fitted.type_id and it.verdict.is_outstanding()
    })

  claim (result == :unrecorded)
    == (@module_at(station) is none and @unrecorded_stations.has(station))

  module = @module_at(station) else {
    return if @unrecorded_stations.has(station) { :unrecorded } else { :vacant }
  }

  verdicts = @judgments.filter(it => it.bulletin.target == module.type_id).map(it => it.verdict)
  if verdicts.has(:open) { return :open }
  if verdicts.has(:check_on_site) { return :check_on_site }
  if module.modifications.is_empty() { :plain } else { :modified }
}

// How one bulletin stands on one machine.
pub data Case { machine: Machine, build: Build, verdict: Verdict }

pub fn cases_of(bulletin: Bulletin, surveys: [Survey]) -> List<Case> {
  surveys.map(survey => Case {
    machine: survey.machine,
    build: survey.build,
    verdict: judge(bulletin, survey.build),
  })
}

// Whatever has been decided or logged, a machine has the same answers.
pub proof fn a_decision_changes_no_answer(register: Register, other: Register, machine: Machine) {
  require identical(other, Register {
    ..register,
    decisions: other.decisions,
    history: other.history,
  })

  claim survey_of(other, machine) == survey_of(register, machine)
}

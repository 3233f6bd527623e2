// The log of what was done to each machine and module. An entry keeps names as they were on the
// day, so that it still reads properly after a record is renamed or deleted.
import json { Json }
import time
import ./bulletin { Bulletin }
import ./ids { MachineId, ModuleId }
import ./verdict { Build, Verdict, judge }

pub table Effect | label: Str {
  closed         | "Closes"
  opened         | "Opens"
  in_doubt       | "Check on site:"
}

pub Effect is Json

// What a change did to one bulletin on one machine.
pub data Shift is Json { number: Text, effect: Effect }

pub fn Shift.label(self) -> Text { "{@effect.label} {@number}" }

pub data Entry is Json {
  day: time.Date,
  machine: MachineId?,
  modules: List<ModuleId>,
  text: Text,
  shifts: List<Shift> = [],
}

table effect_of(verdict: Verdict) -> Effect {
  :open               => :opened
  :check_on_site      => :in_doubt
  :done or :exempt(_) => :closed
}

// Those that closed come first.
pub fn shifts_between(before: Build, after: Build, bulletins: [Bulletin]) -> List<Shift> {
  var shifts = List<Shift>()
  for bulletin in bulletins {
    effect = effect_of(judge(bulletin, after))
    if effect != effect_of(judge(bulletin, before)) {
      shifts.push(Shift { number: bulletin.number, effect })
    }
  }

  shifts.sorted_by(shift => Int(shift.effect))
}

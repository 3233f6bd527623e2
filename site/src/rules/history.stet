// The log of what was done to each machine and module. An entry keeps names as they were on the
// day, so that it still reads properly after a record is renamed or deleted.
import json { Json }
import time
import ./bulletin { Bulletin }
import ./ids { MachineId, ModuleId }
import ./verdict { Build, Verdict, judge }

pub table Effect | label: Str {
  closed         | "Closes"
  opened         | "Opens"
  in_doubt       | "Check on site:"
}

pub Effect is Json

// What a change did to one bulletin on one machine.
pub data Shift is Json { number: Text, effect: Effect }

pub fn Shift.label(self) -> Text { "{@effect.label} {@number}" }

pub data Entry is Json {
  day: time.Date,
  machine: MachineId?,
  modules: List<ModuleId>,
  text: Text,
  shifts: List<Shift> = [],
}

table effect_of(verdict: Verdict) -> Effect {
  :open               => :opened
  :check_on_site      => :in_doubt
  :done or :exempt(_) => :closed
}

// Whether a bulletin that goes from one verdict to another should be reported with this effect.
spec fn has_effect(was: Verdict, now: Verdict, effect: Effect) -> Bool {
  match effect {
    :closed => was.is_outstanding() and not now.is_outstanding()
    :opened => was != :open and now == :open
    :in_doubt => was != :check_on_site and now == :check_on_site
  }
}

// The shifts name every bulletin that opened, closed or fell into doubt, and no other.
pub spec fn are_shifts_between(
  shifts: [Shift],
  before: Build,
  after: Build,
  bulletins: [Bulletin],
) -> Bool {
  (every it in bulletins {
    every effect: Effect {
      if has_effect(judge(it, before), judge(it, after), effect) {
        shifts.has(Shift { number: it.number, effect })
      }
    }
  })
    and every shift in shifts {
      any it in bulletins {
        it.number == shift.number and has_effect(judge(it, before), judge(it, after), shift.effect)
      }
    }
}

// Those that closed come first.
pub fn shifts_between(before: Build, after: Build, bulletins: [Bulletin]) -> List<Shift> {
  claim are_shifts_between(result, before, after, bulletins)

  var shifts = List<Shift>()
  for bulletin in bulletins {
    effect = effect_of(judge(bulletin, after))
    if effect != effect_of(judge(bulletin, before)) {
      shifts.push(Shift { number: bulletin.number, effect })
    }
  }

  shifts.sorted_by(shift => Int(shift.effect))
}

// Which of a site's machines get a block of their own, and which are listed as having nothing to
// do. Only a clear machine is listed. Any other with no work still has a nameplate to read, or
// modules to record.
import ./history { Entry }
import ./register { Register }
import ./report { Span, entries_in }
import ./survey { Survey, survey_of }
import ./trip { Trip }
import ./verdict { judge }

// Both lists keep the order that the machines were given in.
pub data Roll { blocks: List<Survey>, idle: List<Survey> }

// Nobody is told that there's nothing to do on a machine that needs work or a look.
spec fn hides_nothing(roll: Roll, register: Register) -> Bool {
  every it in roll.idle {
    if it == survey_of(register, it.machine) {
      it.machine.serial is not none
        and (any _, module in register.inventory.modules { module.machine == it.machine.id })
        and every bulletin in register.bulletins.values() {
          not judge(bulletin, register.build_of(it.machine)).is_outstanding()
        }
    }
  }
}

pub fn roll_for_trip(surveys: [Survey], trip: Trip) -> Roll {
  claim is_permutation(result.blocks + result.idle, surveys)
  claim result.idle == surveys.filter(
    it => it.standing == :clear
      and not any card in trip.jobs + trip.left_out { card.job.machine == it.machine.id }
  )
  claim every register: Register { hides_nothing(result, register) }

  split(surveys, survey => {
    id = survey.machine.id
    survey.standing == :clear
      and trip.jobs.all(card => card.job.machine != id)
      and trip.left_out.all(card => card.job.machine != id)
  })
}

pub fn roll_for_report(surveys: [Survey], span: Span, history: [Entry]) -> Roll {
  claim is_permutation(result.blocks + result.idle, surveys)
  claim result.idle == surveys.filter(
    it => it.standing == :clear and every entry in history {
      entry.machine != it.machine.id or entry.day < span.first or entry.day > span.last
    }
  )
  claim every register: Register { hides_nothing(result, register) }

  split(
    surveys,
    it => it.standing == :clear and entries_in(span, it.machine.id, history).is_empty(),
  )
}

fn split(surveys: [Survey], is_idle: fn(Survey) -> Bool) -> Roll {
  Roll { blocks: surveys.filter(it => not is_idle(it)), idle: surveys.filter(is_idle) }
}

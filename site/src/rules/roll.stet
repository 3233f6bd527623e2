// Which of a site's machines get a block of their own, and which are listed as having nothing to
// do. Only a clear machine is listed. Any other with no work still has a nameplate to read, or
// modules to record.
import ./history { Entry }
import ./report { Span, entries_in }
import ./survey { Survey }
import ./trip { Trip }

// Both lists keep the order that the machines were given in.
pub data Roll { blocks: List<Survey>, idle: List<Survey> }

pub fn roll_for_trip(surveys: [Survey], trip: Trip) -> Roll {
  split(surveys, survey => {
    id = survey.machine.id
    survey.standing == :clear
      and trip.jobs.all(card => card.job.machine != id)
      and trip.left_out.all(card => card.job.machine != id)
  })
}

pub fn roll_for_report(surveys: [Survey], span: Span, history: [Entry]) -> Roll {
  split(
    surveys,
    it => it.standing == :clear and entries_in(span, it.machine.id, history).is_empty(),
  )
}

fn split(surveys: [Survey], is_idle: fn(Survey) -> Bool) -> Roll {
  Roll { blocks: surveys.filter(it => not is_idle(it)), idle: surveys.filter(is_idle) }
}

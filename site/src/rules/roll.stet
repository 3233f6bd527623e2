// Which of a site's machines get a block of their own, and which are listed as having nothing to do.
// Only a clear machine is listed. Any other with no work still has a nameplate to read, or modules
// to record.
import ./survey { Survey }
import ./trip { Trip }

pub data Roll { blocks: List<Survey>, idle: List<Survey> }

// Both lists keep the order of `surveys`.
pub fn roll_for_trip(surveys: [Survey], trip: Trip) -> Roll {
  split(surveys, survey => {
    id = survey.machine.id
    survey.standing == :clear
      and trip.jobs.all(card => card.job.machine != id)
      and trip.left_out.all(card => card.job.machine != id)
  })
}

fn split(surveys: [Survey], is_idle: fn(Survey) -> Bool) -> Roll {
  Roll { blocks: surveys.filter(it => not is_idle(it)), idle: surveys.filter(is_idle) }
}

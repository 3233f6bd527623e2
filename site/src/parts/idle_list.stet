// The machines that have nothing to do, run together like a sentence.
import ../rules/survey { Survey }
import ./labels { model_and_serial }

pub fn idle_heading(surveys: [Survey]) -> Text {
  "Nothing to do on {surveys.size.with_noun("machine", "machines")}"
}

pub view IdleList(surveys: [Survey]) {
  <p>
    for at, survey in surveys key survey.machine.id {
      stop = if at + 1 < surveys.size { "," } else { "." }
      <span>
        <a href="/machines/{Int(survey.machine.id)}">{survey.machine.name}</a>
        " ({model_and_serial(survey.machine)}){stop}"
      </span>
      " "
    }
  </p>
}

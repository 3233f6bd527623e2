// The words and badges that several screens share.
import ../rules/register { Machine }
import ../rules/survey { Survey }
import ../rules/verdict { Standing }
import ../store

pub fn model_and_serial(machine: Machine) -> Text {
  serial = machine.serial.map(number => "no. {number}") else "serial unknown"
  "{store.register.models[machine.model].code} · {serial}"
}

table standing_tone(standing: Standing) -> Literal {
  :open                         => "danger"
  :check_on_site or :unsurveyed => "warning"
  :clear                        => "success"
}

pub view StandingBadge(standing: Standing) {
  <span class="badge {standing_tone(standing)}">{standing.label}</span>
}

// A machine that has to be checked on site may have work that's certain too, so both are shown.
pub view SurveyBadges(survey: Survey) {
  live open_count = survey.open().size

  <span class="badges">
    if @open_count > 0 { <span class="badge danger">"{@open_count} open"</span> }
    if survey.standing != :open { <StandingBadge standing={survey.standing}/> }
  </span>
}

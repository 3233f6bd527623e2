// The words and badges that several screens share.
import icons { Icon }
import ../rules/bulletin { Bulletin, Urgency }
import ../rules/history { Effect, Shift }
import ../rules/register { Machine }
import ../rules/survey { Survey }
import ../rules/verdict { Standing, Verdict }
import ../store

pub fn model_and_serial(machine: Machine) -> Text {
  serial = machine.serial.map(number => "no. {number}") else "serial unknown"
  "{store.register.models[machine.model].code} · {serial}"
}

table standing_tone(standing: Standing) -> Literal {
  :open                         => "danger"
  :check_on_site or :unsurveyed => "warning"
  :clear                        => "success"
}

pub view StandingBadge(standing: Standing) {
  <span class="badge {standing_tone(standing)}">{standing.label}</span>
}

// A machine that has to be checked on site may have work that's certain too, so both are shown.
pub view SurveyBadges(survey: Survey) {
  live open_count = survey.open().size

  <span class="badges">
    if @open_count > 0 { <span class="badge danger">"{@open_count} open"</span> }
    if survey.standing != :open { <StandingBadge standing={survey.standing}/> }
  </span>
}

// A verdict without its reason, in the order that they're listed.
pub table Answer | label: Str      | tone: Literal {
  open           | "Open"          | "danger"
  check_on_site  | "Check on site" | "warning"
  done           | "Done"          | "success"
  exempt         | "Doesn't apply" | "muted"
}

pub table answer_for(verdict: Verdict) -> Answer {
  :open          => :open
  :check_on_site => :check_on_site
  :done          => :done
  :exempt(_)     => :exempt
}

pub view AnswerBadge(answer: Answer) { <span class="badge {answer.tone}">{answer.label}</span> }

pub view UrgencyMark(urgency: Urgency) {
  <span class="urgency" class.danger={urgency == :safety}>
    if urgency == :safety { <Icon name={icons.triangle_alert}/> }
    {urgency.label}
  </span>
}

pub view BulletinLine(bulletin: Bulletin) {
  <div class="bulletin-line">
    <a class="code" href="/bulletins/{Int(bulletin.id)}">{bulletin.number}</a>
    <span>{bulletin.title}</span>
    <UrgencyMark urgency={bulletin.urgency}/>
  </div>
}

table effect_tone(effect: Effect) -> Literal {
  :closed   => "success"
  :opened   => "danger"
  :in_doubt => "warning"
}

pub view ShiftBadges(shifts: [Shift]) {
  <span class="badges">
    for i, shift in shifts key i {
      <span class="badge {effect_tone(shift.effect)}">{shift.label()}</span>
    }
  </span>
}

pub view NotFound(what: Str) {
  <title>"Not found · Retrofit Register"</title>
  <div class="empty">
    <h1>"That {what} isn't in the register"</h1>
    <a href="/">"Go to the sites"</a>
  </div>
}

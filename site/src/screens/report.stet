// The report of a visit to one site, to be printed and signed.
import icons { Icon }
import locale
import time
import ../parts/idle_list { IdleList, idle_heading }
import ../parts/labels {
  AnswerBadge, BulletinLine, NotFound, ShiftBadges, SurveyBadges, answer_for, model_and_serial,
}
import ../parts/wording
import ../rules/ids { SiteId }
import ../rules/register { Site }
import ../rules/report { Span, entries_in, span_of }
import ../rules/roll { roll_for_report }
import ../rules/survey { Survey }
import ../shell { Shell }
import ../store

view ReportScreen(id: Int) at "/sites/{id}/report" in Shell {
  if store.register.sites.get(SiteId(id)) is some(site) {
    <Report site={site}/>
  } else {
    <NotFound what="site"/>
  }
}

view Report(site: Site) {
  var first: time.Date? = store.today()
  var last: time.Date? = store.today()
  live span = if @first is some(from) and @last is some(to) { span_of(from, to) } else { none }
  live surveys = store.surveys.filter(it => it.machine.site == site.id)

  <title>"Visit report for {store.site_names[site.id]} · Retrofit Register"</title>
  <Heading site={site} span={@span}/>
  <div class="row dates screen-only">
    <label>"First day" <input type="date" value={edit @first}/></label>
    <label>"Last day" <input type="date" value={edit @last}/></label>
  </div>
  if @span is some(days) {
    roll = roll_for_report(@surveys, days, store.register.history)
    if @surveys.is_empty() { <p class="empty">"No machines are recorded here yet."</p> }
    for survey in roll.blocks key survey.machine.id {
      <section class="reported">
        <hgroup><h2>{survey.machine.name}</h2><p>{model_and_serial(survey.machine)}</p></hgroup>
        <Entries survey={survey} span={days}/>
        <Outstanding survey={survey}/>
      </section>
    }
    if not roll.idle.is_empty() {
      <section class="idle">
        <h2>{idle_heading(roll.idle)}</h2>
        <IdleList surveys={roll.idle}/>
      </section>
    }
    <div class="signatures">
      <p>"Engineer: name, date and signature"</p>
      <p>"Customer: name, date and signature"</p>
    </div>
  } else {
    <p class="alert danger" role="alert">
      "Enter a first day and a last day. The last can't be before the first."
    </p>
  }
}

view Heading(site: Site, span: Span?) {
  live facts = [store.register.customers[site.customer].name, site.address]

  <header>
    <hgroup>
      <h1>"Visit report for {site.name}"</h1>
      <p>{@facts.filter(fact => not fact.is_empty()).join(" · ")}</p>
      if span is some(days) { <p class="day">{in_words(days)}</p> }
    </hgroup>
    <div class="row screen-only">
      <a class="button ghost" href="/sites/{Int(site.id)}">
        <Icon name={icons.arrow_left}/>"Back to the trip"
      </a>
      <button class="primary" disabled={span is none} on.click={Window.print()}>
        <Icon name={icons.printer}/>"Print"
      </button>
    </div>
  </header>
}

fn in_words(span: Span) -> Text {
  first = locale.date(span.first, style: :long)
  if span.last == span.first { first } else { "{first} to {locale.date(span.last, style: :long)}" }
}

view Entries(survey: Survey, span: Span) {
  live entries = entries_in(span, survey.machine.id, store.register.history)

  <h3>"History"</h3>
  if @entries.is_empty() { <p class="muted">"Nothing is recorded for these days."</p> }
  <ol class="entries">
    for i, entry in @entries key i {
      <li>
        <span class="muted">{locale.date(entry.day)}</span>
        <span>"{entry.text} " <ShiftBadges shifts={entry.shifts}/></span>
      </li>
    }
  </ol>
}

view Outstanding(survey: Survey) {
  <h3 class="answer">"Today, {locale.date(store.date)}: " <SurveyBadges survey={survey}/></h3>
  <ul class="outstanding">
    for judgment in survey.judgments if judgment.verdict.is_outstanding() key judgment.bulletin.id {
      <li>
        <span><AnswerBadge answer={answer_for(judgment.verdict)}/></span>
        <div>
          <BulletinLine bulletin={judgment.bulletin}/>
          if store.register.decisions.get((survey.machine.id, judgment.bulletin.id)) is some(it) {
            <p class="decision">{wording.describe(it)}</p>
          }
        </div>
      </li>
    }
  </ul>
}

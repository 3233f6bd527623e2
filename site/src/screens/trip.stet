// One site: the work that's outstanding there, machine by machine, and then what to pack.
import icons { Icon }
import locale
import time
import ../forms/deciding { DecideButton, DecisionNote }
import ../forms/finding { FindingButton }
import ../forms/forms
import ../forms/machines { SerialButton }
import ../forms/work { RecordButton }
import ../parts/drawing { Thumbnail }
import ../parts/idle_list { IdleList, idle_heading }
import ../parts/labels { BulletinLine, NotFound, SurveyBadges, model_and_serial }
import ../parts/wording
import ../rules/bulletin { Bulletin }
import ../rules/ids { KitId, SiteId }
import ../rules/jobs { JobCard, Need }
import ../rules/register { Site }
import ../rules/roll { roll_for_trip }
import ../rules/survey { Survey }
import ../rules/trip { plan_trip }
import ../rules/verdict { Build, judge }
import ../shell { Shell }
import ../store
import ./packing_list { PackingList }

// A date that was picked is in the address, so that it outlasts a reload or a look at a machine.
view TripScreen(id: Int, edit day: time.Date? = none) at "/sites/{id}" in Shell {
  if store.register.sites.get(SiteId(id)) is some(site) {
    <Plan site={site} picked={edit @day}/>
  } else {
    <NotFound what="site"/>
  }
}

view Plan(site: Site, edit picked: time.Date?) {
  live day = if @picked is some(later) and later > store.date { later } else { store.date }
  live plan = plan_trip(store.register, site.id, @day)
  live surveys = store.surveys.filter(it => it.machine.site == site.id)
  live roll = roll_for_trip(@surveys, @plan)

  <title>"Trip to {store.site_names[site.id]} · Retrofit Register"</title>
  <Heading site={site} day={@day}/>
  <DateField key={store.date} day={@day} on.pick={@picked = value}/>
  <dl class="stats">
    <div><dt>"Jobs due"</dt><dd>"{@plan.jobs.count(job => job.need == :due)}"</dd></div>
    <div><dt>"Jobs that may follow"</dt><dd>"{@plan.jobs.count(job => job.need != :due)}"</dd></div>
    <div><dt>"Left out"</dt><dd>"{@plan.left_out.size}"</dd></div>
    <div>
      <dt>"Nameplates to read"</dt><dd>"{@surveys.count(it => it.machine.serial is none)}"</dd>
    </div>
    <div><dt>"Kits to pack"</dt><dd>"{@plan.kits.sum(kit => kit.tally.total())}"</dd></div>
  </dl>
  <section tabindex="-1">
    <h2>"Work on site"</h2>
    if @surveys.is_empty() { <p class="empty">"No machines are recorded here yet."</p> }
    for survey in @roll.blocks.sorted_by(it => Int(it.standing)) key survey.machine.id {
      <Stop
        survey={survey}
        cards={@plan.jobs.filter(card => card.job.machine == survey.machine.id)}
        left_out={@plan.left_out.filter(card => card.job.machine == survey.machine.id)}
      />
    }
    if not @roll.idle.is_empty() {
      <div class="idle">
        <h3>{idle_heading(@roll.idle)}</h3>
        <IdleList surveys={@roll.idle}/>
      </div>
    }
  </section>
  <PackingList site={site} plan={@plan}/>
}

view Heading(site: Site, day: time.Date) {
  live facts = [store.register.customers[site.customer].name, site.address, site.notes]

  <header>
    <hgroup>
      <h1>"Trip to {site.name}"</h1>
      <p>{@facts.filter(fact => not fact.is_empty()).join(" · ")}</p>
      <p class="day">{locale.date(day, style: :full)}</p>
    </hgroup>
    <div class="row">
      <button class="ghost" on.click={forms.show(:site(site))}>
        <Icon name={icons.pencil}/>"Edit site"
      </button>
      <button class="ghost" on.click={forms.show(:machine(none, site.id))}>
        <Icon name={icons.plus}/>"Add machine"
      </button>
      <a class="button ghost screen-only" href="/sites/{Int(site.id)}/report">
        <Icon name={icons.clipboard_pen}/>"Visit report"
      </a>
      <button class="primary" on.click={Window.print()}><Icon name={icons.printer}/>"Print"</button>
    </div>
  </header>
}

view DateField(day: time.Date, on.pick: time.Date?) {
  var entered: time.Date? = day

  <div class="row dates screen-only">
    <label>
      "Date of the trip"
      <input type="date" min="{store.date}" value={edit @entered} on.input={on.pick(@entered)}/>
    </label>
    if @entered != day {
      <p class="warning" role="status">"This trip is for today, unless you pick a later day."</p>
    }
  </div>
}

view Stop(survey: Survey, cards: [JobCard], left_out: [JobCard]) {
  <article class="stop">
    <div class="machine">
      <h3><a href="/machines/{Int(survey.machine.id)}">{survey.machine.name}</a></h3>
      <small class="muted">{model_and_serial(survey.machine)}</small>
      <SurveyBadges survey={survey}/>
      if not cards.is_empty() { <Thumbnail survey={survey}/> }
    </div>
    <ul>
      if survey.machine.serial is none {
        <li class="need-if_confirmed">
          <strong>"Read the serial number off the nameplate"</strong>
          <SerialButton machine={survey.machine}/>
        </li>
      }
      match survey.standing {
        :unsurveyed => <li class="need-if_confirmed">
          <strong>"Record which modules are fitted"</strong>
        </li>
        :check_on_site => <StationsToCheck survey={survey}/>
        :open | :clear => {}
      }
      for card in cards {
        <JobRow survey={survey} card={card} cards={cards}/>
      }
      for card in left_out { <LeftOutRow survey={survey} card={card}/> }
    </ul>
  </article>
}

view StationsToCheck(survey: Survey) {
  live stations = survey.stations_to_check()

  if not @stations.is_empty() {
    <li class="to-check need-if_confirmed">
      <div>
        <strong>"Record what's at the stations that these jobs name"</strong>
        <div class="row">
          for station in @stations {
            <FindingButton machine={survey.machine} station={station} label={station.label}/>
          }
        </div>
      </div>
    </li>
  }
}

table need_tone(need: Need) -> Literal {
  :due          => "danger"
  :if_confirmed => "warning"
  :follow_up    => "primary"
}

view JobRow(survey: Survey, card: JobCard, cards: [JobCard]) {
  <CardRow
    class="job need-{card.need.name}"
    survey={survey}
    card={card}
    notes={notes_on(card, cards, survey.build)}
  >
    view badge() {
      <span class="badge {need_tone(card.need)}">{card.need.label}</span>
    }
  </CardRow>
}

view LeftOutRow(survey: Survey, card: JobCard) {
  <CardRow class="left-out" survey={survey} card={card}>
    view badge() { <span class="badge">"Left out"</span> }
  </CardRow>
}

// A job, whether it's planned or left out.
view CardRow(survey: Survey, card: JobCard, badge: view(), notes: Str? = none, ...li) {
  lead = card.bulletins.first() else return

  <li ...>
    // These two boxes are for paper. There `body` is a grid of one cell, which holds the inner box
    // and, behind it, the empty one by which trip.css keeps a job on one sheet.
    <div class="body">
      <div>
        <h4>"{wording.remedy_of(lead)} " badge()</h4>
        <Reasons survey={survey} card={card}/>
        if notes is some(text) { <small class="muted">{text}</small> }
      </div>
    </div>
    if card.need != :follow_up { <Actions survey={survey} lead={lead}/> }
  </li>
}

// The bulletins that call for a job.
view Reasons(survey: Survey, card: JobCard) {
  for bulletin in card.bulletins {
    <BulletinLine bulletin={bulletin}/>
    if not bulletin.details.is_empty() { <p class="instructions print-only">{bulletin.details}</p> }
    if survey.build.has_serial_to_check(bulletin) {
      <p class="ranges print-only">"Only if the nameplate reads {wording.serials_of(bulletin)}."</p>
    }
    if wording.where_to_look(bulletin, survey.build) is some(advice) {
      <small class="look">{advice}</small>
    }
    <DecisionNote machine={survey.machine} bulletin={bulletin}/>
  }
}

view Actions(survey: Survey, lead: Bulletin) {
  <div class="actions">
    if survey.build.has(lead.target) { <RecordButton machine={survey.machine} bulletin={lead}/> }
    <DecideButton machine={survey.machine} bulletin={lead}/>
  </div>
}

fn notes_on(card: JobCard, cards: [JobCard], build: Build) -> Text {
  var notes: List<Text> = [kits_for(card)]
  unsure = card.bulletins.filter(it => judge(it, build) == :check_on_site)
  if card.need == :if_confirmed and unsure.all(it => build.has_serial_to_check(it)) {
    notes.push("It's needed only if the serial number is in range.")
  }

  if card.need == :follow_up { notes.push("It applies only after the swaps above.") }
  if card.rival_swap(cards) is some(replacement) {
    notes.push(
      "Another job swaps this module for {wording.type_code(replacement)}, so you may not need both."
    )
  }

  notes.join(" ")
}

fn kits_for(card: JobCard) -> Text {
  var numbers = List<Text>()
  for id in Set.of(card.bulletins.flat_map(bulletin => bulletin.kits)) {
    numbers.push(store.register.kits[id].number)
  }

  if numbers.is_empty() { return "No kit is listed." }
  sharing = if card.bulletins.size > 1 {
    ", counted once for {card.bulletins.size} bulletins"
  } else {
    ""
  }

  "Takes {numbers.join(" + ")}{sharing}."
}

// One machine: what's fitted, how each bulletin stands and why, and what has been done to it.
import fields
import icons { Icon }
import extra/data_table
import ../forms/deciding { DecisionNote }
import ../forms/finding { FindingButton }
import ../forms/forms
import ../forms/machines { SerialButton }
import ../forms/work { RecordButton }
import ../parts/drawing { Diagram }
import ../parts/labels {
  AnswerBadge, BulletinLine, NotFound, SurveyBadges, answer_for, model_and_serial,
}
import ../parts/timeline { Timeline }
import ../parts/wording
import ../rules/catalog { Station }
import ../rules/ids { MachineId }
import ../rules/survey { Judgment, Survey }
import ../shell { Shell }
import ../store

view MachineScreen(id: Int) at "/machines/{id}" in Shell {
  if store.surveys.first_where(it => it.machine.id == MachineId(id)) is some(survey) {
    <title>"{survey.machine.name} · Retrofit Register"</title>
    <Heading survey={survey}/>
    <Diagram survey={survey} on.pick={open_station(survey, value)}/>
    <div class="columns">
      <Bulletins survey={survey}/>
      <Timeline
        entries={store.register.history.filter(entry => entry.machine == survey.machine.id)}
      />
    </div>
    <FittedModules survey={survey}/>
  } else {
    <NotFound what="machine"/>
  }
}

fn open_station(survey: Survey, station: Station) {
  id = survey.machine.id
  forms.show(
    if survey.unrecorded_stations.has(station) {
      :finding(id, station)
    } else {
      :swap(id, station, none)
    }
  )
}

view Heading(survey: Survey) {
  live site = store.register.sites[survey.machine.site]

  <header>
    <hgroup>
      <h1>"{survey.machine.name} " <SurveyBadges survey={survey}/></h1>
      <p>
        "{model_and_serial(survey.machine)} · {store.register.customers[@site.customer].name}, "
        <a href="/sites/{Int(@site.id)}">{@site.name}</a>
      </p>
    </hgroup>
    <button on.click={forms.show(:machine(survey.machine, @site.id))}>
      <Icon name={icons.pencil}/>"Edit machine"
    </button>
  </header>
  if survey.machine.serial is none {
    <div class="alert warning banner">
      <span>
        "The serial number is unknown, so this machine can't be cleared until someone reads its nameplate."
      </span>
      <SerialButton machine={survey.machine}/>
    </div>
  }
}

view Bulletins(survey: Survey) {
  live outstanding = survey.judgments.filter(it => it.verdict.is_outstanding())
  live done = survey.judgments.filter(it => it.verdict == :done)
  live exempt = survey.judgments.filter(it => it.verdict is :exempt(_))

  <section class="wide" tabindex="-1">
    <h2>"Bulletins"</h2>
    if @outstanding.is_empty() {
      <p class="muted">"None is outstanding for the modules on record."</p>
    }
    <ul class="list judgments">
      for judgment in @outstanding + @done key judgment.bulletin.id {
        <JudgmentRow survey={survey} judgment={judgment}/>
      }
    </ul>
    if not @exempt.is_empty() {
      <details>
        <summary>"Why the others don't apply ({@exempt.size})"</summary>
        <ul class="list">
          for judgment in @exempt key judgment.bulletin.id {
            <JudgmentRow survey={survey} judgment={judgment}/>
          }
        </ul>
      </details>
    }
  </section>
}

view JudgmentRow(survey: Survey, judgment: Judgment) {
  <li>
    <div>
      <BulletinLine bulletin={judgment.bulletin}/>
      <small>{wording.explain(judgment.bulletin, survey.build, judgment.verdict)}</small>
      <DecisionNote machine={survey.machine} bulletin={judgment.bulletin}/>
    </div>
    <AnswerBadge answer={answer_for(judgment.verdict)}/>
    if judgment.verdict.is_outstanding() and survey.build.has(judgment.bulletin.target) {
      <RecordButton machine={survey.machine} bulletin={judgment.bulletin}/>
    }
  </li>
}

data StationRow {
  station: Station,
  label: Text,
  fitted: Text,
  tag: Text = "",
  module: Int? = none,
  modifications: Text = "",
}

pub StationRow is fields.Fields

fn row_for(survey: Survey, station: Station) -> StationRow {
  module = survey.module_at(station) else {
    fitted = if survey.unrecorded_stations.has(station) { "Not recorded" } else { "Empty" }
    return StationRow { station, label: station.label, fitted }
  }

  StationRow {
    station,
    label: station.label,
    fitted: wording.type_name(module.type_id),
    tag: module.tag(),
    module: Int(module.id),
    modifications: wording.modifications_of(module),
  }
}

view FittedModules(survey: Survey) {
  live columns = [
    data_table.column("label", "Station"),
    data_table.column("fitted", "Type"),
    data_table.column("tag", "Module"),
    data_table.column("modifications", "Modifications"),
    data_table.actions_column("Swap", width: 90),
  ]
  live rows = Station.all.map(station => row_for(survey, station))
  live table = data_table.table(@rows, row => row.label, @columns)

  <section>
    <h2>"Fitted today"</h2>
    <data_table.Table table={@table} label="Fitted modules">
      view cell(row, field) {
        if field == "tag" and row.module is some(id) {
          <a class="code" href="/modules/{id}">{row.tag}</a>
        } else if field == "actions" and survey.unrecorded_stations.has(row.station) {
          <FindingButton machine={survey.machine} station={row.station} label="Record"/>
        } else if field == "actions" {
          <button
            class="small ghost"
            aria-label="Swap {row.label}"
            on.click={forms.show(:swap(survey.machine.id, row.station, none))}
          >
            "Swap"
          </button>
        } else {
          {@table.cell_text(row, field)}
        }
      }
    </data_table.Table>
  </section>
}

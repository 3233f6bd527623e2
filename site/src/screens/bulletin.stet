// One bulletin: what it prescribes, and how it stands on each machine.
import fields
import icons { Icon }
import extra/data_table { DataTable }
import ../forms/forms
import ../parts/labels { Answer, AnswerBadge, NotFound, UrgencyMark, answer_for }
import ../parts/serial_ruler { SerialRuler }
import ../parts/wording
import ../rules/bulletin { Bulletin }
import ../rules/ids { BulletinId, TypeId }
import ../rules/survey { Case, cases_of }
import ../shell { Shell }
import ../store

view BulletinScreen(id: Int) at "/bulletins/{id}" in Shell {
  if store.register.bulletins.get(BulletinId(id)) is some(found) {
    <Notice bulletin={found}/>
  } else {
    <NotFound what="bulletin"/>
  }
}

view Notice(bulletin: Bulletin) {
  live cases =
    cases_of(bulletin, store.surveys).filter(it => bulletin.covers_model(it.machine.model))

  <title>"{bulletin.number} · Retrofit Register"</title>
  <header>
    <hgroup>
      <h1>"{bulletin.number}: {bulletin.title}"</h1>
      <p>{bulletin.details}</p>
    </hgroup>
    <button on.click={forms.show(:bulletin(bulletin))}>
      <Icon name={icons.pencil}/>"Edit bulletin"
    </button>
  </header>
  if bulletin.is_withdrawn {
    <p class="alert">"The factory has withdrawn this bulletin, so it applies to no machine."</p>
  }
  <Conditions bulletin={bulletin}/>
  <SerialRuler ranges={bulletin.serials} cases={@cases}/>
  <Machines bulletin={bulletin} cases={@cases}/>
}

view Conditions(bulletin: Bulletin) {
  live kits = bulletin.kits.map(id => store.register.kits[id].number)

  <dl class="facts">
    <div><dt>"Urgency"</dt><dd><UrgencyMark urgency={bulletin.urgency}/></dd></div>
    <Fact name="Change" text={wording.remedy_of(bulletin)}/>
    <Fact name="Models" text={wording.models_of(bulletin)}/>
    <Fact name="Serial numbers" text={wording.serials_of(bulletin)}/>
    <Fact name="Only with" text={codes(bulletin.together_with).join(" and ")}/>
    <Fact name="Not with" text={codes(bulletin.unless).join(" or ")}/>
    <Fact name="Kits" text={@kits.join(" + ")}/>
  </dl>
}

fn codes(types: [TypeId]) -> List<Text> { types.map(id => wording.type_code(id)) }

view Fact(name: Str, text: Str) {
  if not text.is_empty() { <div><dt>{name}</dt><dd>{text}</dd></div> }
}

data CaseRow {
  id: Int,
  machine: Text,
  site: Text,
  serial: Int?,
  answer: Answer,
  why: Text,
  decision: Text,
}

pub CaseRow is fields.Fields

fn row_for(bulletin: Bulletin, case: Case) -> CaseRow {
  CaseRow {
    id: Int(case.machine.id),
    machine: case.machine.name,
    site: store.site_names[case.machine.site],
    serial: case.machine.serial,
    answer: answer_for(case.verdict),
    why: wording.explain(bulletin, case.build, case.verdict),
    decision: store.register.decisions.get((case.machine.id, bulletin.id))
        .map(it => wording.describe(it))
      else "",
  }
}

view Machines(bulletin: Bulletin, cases: [Case]) {
  live columns = [
    data_table.column("machine", "Machine"),
    data_table.column("site", "Site", filter: true),
    data_table.column("serial", "Serial"),
    data_table.column("answer", "Answer"),
    data_table.column("why", "Details", cell_class: "wrap"),
    data_table.column("decision", "Decision", cell_class: "wrap"),
  ]
  live rows = cases.map(case => row_for(bulletin, case))
  live table = data_table.table(@rows, row => "{row.id}", @columns, default_sort: "answer")

  <DataTable table={@table} label="Machines" empty="No machine of these models is in the register.">
    view cell(row, field) {
      match field {
        "machine" => <a class="row-link" href="/machines/{row.id}">{row.machine}</a>
        "serial" => "{row.serial.map(serial => "{serial}") else "Unknown"}"
        "answer" => <AnswerBadge answer={row.answer}/>
        else => "{@table.cell_text(row, field)}"
      }
    }
  </DataTable>
}

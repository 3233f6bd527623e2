// Every bulletin, and how far it has been carried out.
import fields
import icons { Icon }
import extra/data_table { DataTable }
import ../forms/forms
import ../parts/labels { UrgencyMark }
import ../parts/wording
import ../rules/bulletin { Bulletin, Urgency }
import ../rules/survey { cases_of }
import ../shell { Shell }
import ../store

data BulletinRow {
  id: Int,
  number: Text,
  title: Text,
  remedy: Text,
  urgency: Urgency,
  open: Int,
  to_check: Int,
  done: Int,
}

pub BulletinRow is fields.Fields

fn row_for(bulletin: Bulletin) -> BulletinRow {
  cases = cases_of(bulletin, store.surveys)
  BulletinRow {
    id: Int(bulletin.id),
    number: bulletin.number,
    title: bulletin.title,
    remedy: if bulletin.is_withdrawn { "Withdrawn" } else { wording.remedy_of(bulletin) },
    urgency: bulletin.urgency,
    open: cases.count(case => case.verdict == :open),
    to_check: cases.count(case => case.verdict == :check_on_site),
    done: cases.count(case => case.verdict == :done),
  }
}

view Bulletins() at "/bulletins" in Shell {
  live columns = [
    data_table.column("number", "Number"),
    data_table.column("title", "Title", cell_class: "wrap"),
    data_table.column("remedy", "Change"),
    data_table.column("urgency", "Urgency", filter: true),
    data_table.column("open", "Open"),
    data_table.column("to_check", "To check"),
    data_table.column("done", "Done"),
  ]
  live rows = store.register.bulletins.map((_, bulletin) => row_for(bulletin))
  live table = data_table.table(@rows, row => "{row.id}", @columns, default_sort: "number")

  <title>"Bulletins · Retrofit Register"</title>
  <header>
    <hgroup>
      <h1>"Bulletins"</h1><p>"The factory's notices, and how many machines each one concerns."</p>
    </hgroup>
    <button on.click={forms.show(:bulletin(none))}><Icon name={icons.plus}/>"Add bulletin"</button>
  </header>
  <DataTable table={@table} label="Bulletins" empty="There are no bulletins yet.">
    view cell(row, field) {
      match field {
        "number" => <a class="row-link code" href="/bulletins/{row.id}">{row.number}</a>
        "urgency" => <UrgencyMark urgency={row.urgency}/>
        "open" => <Count count={row.open} tone="danger"/>
        "to_check" => <Count count={row.to_check} tone="warning"/>
        "done" => <Count count={row.done} tone="success"/>
        else => "{@table.cell_text(row, field)}"
      }
    }
  </DataTable>
}

view Count(count: Int, tone: Literal) {
  if count == 0 {
    <span class="badge">"0"</span>
  } else {
    <span class="badge {tone}">"{count}"</span>
  }
}

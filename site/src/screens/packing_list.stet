// A trip's kits and parts, on the screen and as a file for the warehouse.
import browser
import csv
import fields
import icons { Icon }
import extra/data_table
import ../rules/register { Site }
import ../rules/trip { Line, Trip }
import ../store

data PackingRow {
  number: Text,
  name: Text,
  due: Int,
  if_confirmed: Int,
  follow_up: Int,
  total: Int,
}

pub PackingRow is fields.Fields

fn row_for(line: Line) -> PackingRow {
  Line { number, name, tally } = line
  PackingRow {
    number,
    name,
    due: tally.due,
    if_confirmed: tally.if_confirmed,
    follow_up: tally.follow_up,
    total: tally.total(),
  }
}

pub view PackingList(site: Site, plan: Trip) {
  <section id="kits">
    <header>
      <h2>"Kits to pack"</h2>
      if not plan.kits.is_empty() {
        <DownloadButton what="kits" site={site} lines={plan.kits}/>
      }
    </header>
    if plan.kits.is_empty() {
      <p class="muted">"There's nothing to pack."</p>
    } else {
      <Lines label="Kit" lines={plan.kits}/>
    }
  </section>
  if not plan.parts.is_empty() {
    <section id="parts">
      <header>
        <hgroup><h2>"Combined parts list"</h2><p>"What's in those kits, added up."</p></hgroup>
        <DownloadButton what="parts" site={site} lines={plan.parts}/>
      </header>
      <Lines label="Part" lines={plan.parts}/>
    </section>
  }
}

view Lines(label: Str, lines: [Line]) {
  live columns = [
    data_table.column("number", label, cell_class: "code"),
    data_table.column("name", "Name", cell_class: "wrap"),
    data_table.column("due", "Due", width: 80, cell_class: "wide-only"),
    data_table.column("if_confirmed", "Check on site", width: 136, cell_class: "wide-only"),
    data_table.column("follow_up", "Follow-up", width: 116, cell_class: "wide-only"),
    data_table.column("total", "Pack", width: 88),
  ]
  live table = data_table.table(lines.map(row_for), row => row.number, @columns, is_paged: false)

  <data_table.Table table={@table} label="{label}s to pack">
    view cell(row, field) {
      text = @table.cell_text(row, field)
      if field == "total" {
        <strong>{text}</strong>
      } else if text == "0" {
        <span class="muted">{text}</span>
      } else {
        {text}
      }
    }
  </data_table.Table>
}

view DownloadButton(what: Str, site: Site, lines: [Line]) {
  live name = "{store.site_names[site.id]} {what}.csv"

  <button class="ghost" on.click={Files.download(File([to_csv(lines)], @name))}>
    <Icon name={icons.download}/>"Download {what}"
  </button>
}

// A German Excel expects semicolons, and needs the byte order mark to read umlauts.
fn to_csv(lines: [Line]) -> Text {
  var writer = csv.Writer.for_people(';')
  writer.write_row(["Number", "Name", "Due", "Check on site", "Follow-up", "Pack"])
  for row in lines.map(row_for) {
    writer.write_row([
      row.number,
      row.name,
      "{row.due}",
      "{row.if_confirmed}",
      "{row.follow_up}",
      "{row.total}",
    ])
  }

  "\u{feff}{writer.take_text()}"
}

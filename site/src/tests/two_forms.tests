// Two tabs each have a form filled in, and then they save in turn.
import json
import test_tabs { BrowserTab, css, open_tab, role }
import ../rules/ids { ModuleId }
import ../sample/sample { sample_register }
import ./steps {
  begin_decision, drop_backup, open_restore_form, pick_used, saved_text, store_register,
}

with test_tabs

// There's a task for each form that changes what's on record. `about` is what it changes.
table Task    | about: Str | screen: Str             | submit: Str {
  serial      | "Line 2"   | "/machines/2"           | "Save"
  machine     | "Line 2"   | "/machines/2"           | "Save"
  deletion    | "Line 2"   | "/machines/2"           | "Yes, delete"
  decline     | "decision" | "/sites/3"              | "Record decision"
  put_off     | "decision" | "/sites/3"              | "Record decision"
  fit_here    | "spare"    | "/machines/1"           | "Record swap"
  fit_there   | "spare"    | "/machines/6"           | "Record swap"
  scrap       | "spare"    | "/modules/112"          | "Scrap it"
  finding     | "station"  | "/machines/1"           | "Record finding"
  modify      | "hood"     | "/machines/1"           | "Record modification"
  strike_out  | "jaws"     | "/modules/111"          | "Strike it out"
  customer    | "customer" | "/"                     | "Save"
  site        | "site"     | "/sites/4"              | "Save"
  bulletin    | "bulletin" | "/bulletins/1"          | "Save"
  model       | "model"    | "/catalog?shelf=models" | "Save"
  module_type | "type"     | "/catalog?shelf=types"  | "Save"
  kit         | "kit"      | "/catalog?shelf=kits"   | "Save"
  part        | "part"     | "/catalog?shelf=parts"  | "Save"
}

// Takes every step but the last. Each tab has its own `entry` to type.
fn fill_in(task: Task, entry: Str) -> BrowserTab {
  tab = open_tab(task.screen)
  match task {
    :serial => enter(tab, "Enter serial number of Line 2 wrapper", "Serial number", entry)
    :machine => enter(tab, "Edit machine", "Name", entry)
    :deletion => for it in ["Edit machine", "Delete"] { tab.click(it) }
    :decline => begin_decision(tab, "SB-2609 on Biscuit wrapper")
    :put_off => begin_decision(tab, "SB-2609 on Biscuit wrapper", until: "2027-04-01")
    :fit_here | :fit_there => {
      tab.click("Swap Control")
      pick_used(tab, "0112", "M-0112 · PC-7 · In the store")
    }
    :scrap => tab.click("Scrap")
    :finding => for it in ["Record Infeed of Line 1 wrapper", "Empty"] { tab.click(it) }
    :modify => tab.click("Record SB-2507 on Line 1 wrapper")
    :strike_out => tab.click("Strike out SB-2502")
    :customer => enter(tab, "Edit Alpenhof Molkerei", "Name", entry)
    :site => enter(tab, "Edit site", "Name", entry)
    :bulletin => enter(tab, "Edit bulletin", "Title", entry)
    :model => enter(tab, "Edit FW 320", "Name", entry)
    :module_type => enter(tab, "Edit SJ-40", "Name", entry)
    :kit => enter(tab, "Edit K-2200", "Name", entry)
    :part => enter(tab, "Edit 100-0620", "Name", entry)
  }

  tab
}

fn enter(tab: BrowserTab, button: Str, field: Str, entry: Str) {
  tab.click(button)
  tab.type(role(:field, field), entry)
}

// The sample has every station recorded, so this leaves one on Line 1 to be found.
fn forget_an_infeed() {
  var register = sample_register()
  register.inventory.scrap(ModuleId(1))
  store_register(open_tab("/"), register)
}

// Whether the form was saved. If it wasn't, it has to say why, and change nothing.
fn is_saved(tab: BrowserTab, submit: Str) -> Bool {
  before = saved_text(tab)
  tab.click(submit)
  is_changed = saved_text(tab) != before
  expect tab.is_visible(role(:alert)) != is_changed
  is_changed
}

// Each task comes after each one that's about the same thing, and after one that isn't.
fn pairs() -> List<(Task, Task)> {
  Task.all.flat_map(
    second => Task.all
      .filter(it => it.about == second.about or Int(it) == (Int(second) + 3) % Task.all.size)
      .map(first => (first, second))
  )
}

test "the second form is refused just when the first has changed what it's about" {
  set_time_limit(120s)
  (first, second) = pairs()[each(0..pairs().size)]
  if first == second and first is :deletion | :scrap { return }  // There's nothing left to lose.
  if first == :finding or second == :finding { forget_an_infeed() }
  (tab, other) = (fill_in(second, "2650"), fill_in(first, "1250"))
  expect is_saved(other, first.submit)
  expect is_saved(tab, second.submit) == (first.about != second.about)
}

test "a backup isn't restored over what another tab has saved since its form opened" {
  tab = open_tab("/")
  open_restore_form(tab)
  expect is_saved(fill_in(:serial, "1250"), "Save")
  drop_backup(tab, json.encode(sample_register()))
  theirs = saved_text(tab)
  tab.click("Replace")
  expect saved_text(tab) == theirs
  expect tab.has_text(css("body"), "Another tab has changed the register")
}

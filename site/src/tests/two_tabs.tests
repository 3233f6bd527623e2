// Two tabs share one register, and neither may lose what the other has saved.
import json
import test_tabs { BrowserTab, css, open_tab, role }
import ../rules/ids { ModuleId }
import ../sample/sample { sample_register }
import ./steps {
  Write, add_customer, add_mint_wrapper, begin_decision, download_backup, drop_backup, figures,
  lead_up_to, open_restore_form, pick_used, put_off, record_finding, record_modification, revise,
  save_serial, saved_text, store_register, store_text,
}

with test_tabs

// First, a tab that hasn't heard of the other's save.

fn has_saved(tab: BrowserTab, name: Str) -> Bool {
  saved_text(tab) is some(it) and it.contains(name)
}

// Another tab adds Brezel AG, and this one doesn't hear of it, as happens while it's frozen.
fn miss_a_save(tab: BrowserTab) {
  other = open_tab("/", browser: "other")
  store_text(other, saved_text(tab))
  add_customer(other, "Brezel AG")
  store_text(tab, saved_text(other), is_heard: false)
}

test "a new customer doesn't replace one that its tab hasn't heard of" {
  tab = open_tab("/")
  miss_a_save(tab)
  add_customer(tab, "Zwieback KG")
  expect has_saved(tab, "Brezel AG")

  // The form has kept what was typed, and a second try is saved.
  tab.click("Save")
  tab.reload()
  expect tab.is_visible("Edit Brezel AG") and tab.is_visible("Edit Zwieback KG")
}

test "Undo doesn't erase a customer that its tab hasn't heard of" {
  tab = open_tab("/")
  add_customer(tab, "Zwieback KG")
  miss_a_save(tab)
  tab.click("Undo")
  expect has_saved(tab, "Brezel AG")
}

test "undoing a change that couldn't be saved doesn't erase what another tab has saved since" {
  (tab, other) = (open_tab("/"), open_tab("/"))
  tab.set_storage_full(true)
  add_customer(tab, "Zwieback KG")
  tab.set_storage_full(false)
  add_customer(other, "Brezel AG")
  tab.click("Undo")
  expect has_saved(other, "Brezel AG")
}

test "nothing is written over a register that the tab wasn't showing" {
  tab = open_tab("/")
  button = lead_up_to(tab, Write.all[each(0..Write.all.size)])
  miss_a_save(tab)
  theirs = saved_text(tab)
  tab.click(button)
  expect saved_text(tab) == theirs
  expect tab.has_text(css("body"), "Another tab has changed the register")
  expect tab.is_disabled("Undo") and tab.is_disabled("Redo")
}

test "a backup has a save that its tab hadn't heard of" {
  tab = open_tab("/")
  miss_a_save(tab)
  expect download_backup(tab) == saved_text(tab)
}

test "a change that couldn't be saved is still in its tab's backup after another tab has saved" {
  (tab, other) = (open_tab("/"), open_tab("/"))
  tab.set_storage_full(true)
  add_customer(tab, "Zwieback KG")
  tab.set_storage_full(false)
  add_customer(other, "Brezel AG")
  expect download_backup(tab).contains("Zwieback KG")
}

// Next, a form that's open while the other tab saves.

const changed_since_opened =
  "This has been changed or deleted since this form was opened. Cancel, and look again."

fn enter(tab: BrowserTab, button: Str, field: Str, entry: Str) {
  tab.click(button)
  tab.type(role(:field, field), entry)
}

// Whether the form was saved. If it wasn't, it has to say why, and change nothing.
fn is_saved(tab: BrowserTab, submit: Str) -> Bool {
  before = saved_text(tab)
  tab.click(submit)
  is_changed = saved_text(tab) != before
  expect tab.is_visible(role(:alert)) != is_changed
  is_changed
}

test "renaming a machine doesn't put back a serial number that another tab has corrected" {
  (tab, other) = (open_tab("/machines/10"), open_tab("/machines/10"))
  for it in [tab, other] { it.click("Edit machine") }
  save_serial(other, "1260")
  tab.type("Name", "Fudge wrapper")
  tab.click("Save")
  expect other.texts(css("h1")) == ["Toffee wrapper 1 open"]
  expect tab.has_text(css("form .alert"), "since this form was opened")
}

test "an open form doesn't bring back a machine that another tab has deleted" {
  (tab, other) = (open_tab("/machines/1"), open_tab("/machines/1"))
  for it in [tab, other] { it.click("Edit machine") }
  other.click("Delete")
  other.click("Yes, delete")
  tab.click("Save")
  expect other.texts(css("h1")) == ["That machine isn't in the register"]
  expect tab.has_text(css("form .alert"), "since this form was opened")
}

test "an open form can still be saved after another tab has changed some other record" {
  (screen, button) = each(
    ("/", "Edit Alpenhof Molkerei"),
    ("/sites/1", "Edit site"),
    ("/machines/1", "Edit machine"),
    ("/bulletins/1", "Edit bulletin"),
    ("/catalog?shelf=models", "Edit FW 320"),
    ("/catalog?shelf=types", "Edit SJ-40"),
    ("/catalog?shelf=kits", "Edit K-2200"),
    ("/catalog?shelf=parts", "Edit 100-0620"),
  )

  tab = open_tab(screen)
  tab.click(button)
  add_customer(open_tab("/"), "Brezel AG")
  tab.click("Save")
  expect tab.is_enabled("Undo") and has_saved(tab, "Brezel AG")
}

test "an edit is refused if another tab has made the same one, but not if it has changed it back" {
  set_time_limit(120s)
  (names, is_refused) =
    each<(List<Text>, Bool)>((["Alpenhof AG"], true), (["Alpenhof KG", "Alpenhof Molkerei"], false))

  (tab, other) = (open_tab("/"), open_tab("/"))
  var current: Text = "Alpenhof Molkerei"
  enter(tab, "Edit {current}", "Name", "Alpenhof AG")
  for name in names {
    enter(other, "Edit {current}", "Name", name)
    other.click("Save")
    current = name
  }

  expect is_saved(tab, "Save") != is_refused
  expect tab.is_visible(changed_since_opened) == is_refused and other.is_visible("Edit Alpenhof AG")
}

test "an edit that another tab has overtaken is refused for that, whatever else is wrong with it" {
  (tab, other) = (open_tab("/"), open_tab("/"))
  enter(tab, "Edit Alpenhof Molkerei", "Name", "Nordkorn Backwaren")
  enter(other, "Edit Alpenhof Molkerei", "Name", "Alpenhof KG")
  for it in [other, tab] { it.click("Save") }
  expect tab.texts(css("form .alert")) == [changed_since_opened]
}

// Undo frees the other tab's id, so both of these forms save a customer under that.
test "once another tab has undone a new customer, a form can add one, but not bring that one back" {
  (button, is_accepted) = each(("Add customer", true), ("Edit Brezel AG", false))
  (tab, other) = (open_tab("/"), open_tab("/"))
  add_customer(other, "Brezel AG")
  enter(tab, button, "Name", "Zwieback KG")
  other.click("Undo")
  expect is_saved(tab, "Save") == is_accepted
}

test "a modification is recorded on its module, though another tab has sent that to the store" {
  set_time_limit(120s)
  (tab, other) = (open_tab("/sites/1"), open_tab("/machines/1"))
  tab.click("Record SB-2507 on Line 1 wrapper")
  for button in ["Swap Guard", "New GD-1 Hinged hood", "Record swap"] { other.click(button) }
  expect is_saved(tab, "Record modification") and figures(tab) == "4 3 0 1 8"
  expect tab.texts(css(".stop h3, .job h4"))[..3]
    == ["Line 1 wrapper", "Swap SJ-40 for SJ-45 Due", "Modify GD-1 Due"]

  tab.visit("/modules/10")
  expect tab.has_text(css("hgroup"), "M-0010") and tab.has_text(css("hgroup"), "In the store")
  expect tab.texts(css(".list .code, .list .badge")) == ["SB-2507", "Done Mar 1, 2027"]
}

test "a modification is refused if another tab has turned its bulletin to other work" {
  (tab, other) = (open_tab("/sites/1"), open_tab("/"))
  tab.click("Record SB-2507 on Line 1 wrapper")
  revise(other, "/bulletins/4", "Edit bulletin", "What to do", "Swap it for GD-2")
  expect not is_saved(tab, "Record modification")
  expect tab.texts(css("form .alert"))
    == ["Something that this refers to has been changed or deleted, perhaps in another tab."]
}

test "a swap that another tab has recorded isn't recorded again" {
  (tab, other) = (open_tab("/machines/1"), open_tab("/machines/1"))
  for it in [tab, other] { it.click("Record SB-2304 on Line 1 wrapper") }
  other.click("Record swap")
  record_modification(other, "SB-2502 on Line 1 wrapper")
  tab.click("Record swap")
  expect other.texts(css("h1")) == ["Line 1 wrapper 1 open"]
  expect tab.has_text(css("form .alert"), "since this form was opened")
}

const enter_serial = "Enter serial number of Line 2 wrapper"

test "a serial number doesn't replace one that another tab has entered" {
  (tab, other) = (open_tab("/sites/1"), open_tab("/sites/1"))
  for it in [tab, other] { it.click(enter_serial) }
  save_serial(other, "1250")
  theirs = saved_text(other)
  save_serial(tab, each("2650", "1250"))
  expect saved_text(tab) == theirs
  expect tab.has_text(css("form .alert"), "since this form was opened")

  tab.click("Cancel")
  expect figures(tab) == "5 2 0 0 8"
  tab.click("Line 2 wrapper")
  expect tab.has_text(css("hgroup"), "no. 1250")
  expect tab.texts(css(".timeline li > span:not(.badges)"))
    == ["Recorded the serial number as 1250."]

  tab.click("Edit machine")
  save_serial(tab, "2650")
  expect figures(other) == "4 1 0 0 6"
}

test "a serial number can be entered after another tab has added a customer" {
  (tab, other) = (open_tab("/sites/1"), open_tab("/"))
  tab.click(enter_serial)
  add_customer(other, "Brezel AG")
  save_serial(tab, "1250")
  other.reload()
  expect other.is_visible("Edit Brezel AG") and other.is_visible("FW 320 · no. 1250")
}

test "a swap on a machine that another tab deleted is refused, and Undo brings the machine back" {
  (one, other) = (open_tab("/machines/6"), open_tab("/machines/6"))
  other.click("Record SB-2601 on Slice packer")
  one.click("Edit machine")
  one.click("Delete")
  one.click("Yes, delete")
  expect one.is_visible("That machine isn't in the register")

  other.click("Record swap")
  expect other.has_text(css("form .alert"), "changed or deleted")
  one.click("Undo")
  expect one.texts(css("h1")) == ["Slice packer 1 open"]
}

test "two tabs can't record one modification twice, or undo each other's work" {
  (one, other) = (open_tab("/machines/7"), open_tab("/machines/7"))
  record_modification(other, "SB-2609 on Biscuit wrapper")
  for tab in [one, other] { tab.click("Record SB-2502 on Biscuit wrapper") }
  for tab in [one, other] { tab.click("Record modification") }

  expect other.is_visible("That has already been recorded.")
  other.click("Cancel")
  expect other.texts(css("h1")) == ["Biscuit wrapper Clear"] and other.is_disabled("Undo")
}

test "a spare can be scrapped, unless another tab has fitted it meanwhile" {
  tab = open_tab("/modules/112")
  tab.click("Scrap")
  is_fitted = each(false, true)
  if is_fitted {
    other = open_tab("/machines/6")
    other.click("Control: PC-5, work due")
    pick_used(other, "0112", "M-0112 · PC-7 · In the store")
    other.click("Record swap")
  }

  tab.click("Scrap it")
  expect tab.is_visible("That module isn't in the register") == not is_fitted
  expect tab.is_visible("It can't be deleted while Slice packer refers to it.") == is_fitted
}

test "a finding doesn't replace one that another tab has recorded" {
  tab = add_mint_wrapper()
  tab.click("Mint wrapper")
  tab.click("Record Sealing of Mint wrapper")
  tab.click(each("Empty", "SJ-60 Ultrasonic head"))
  other = open_tab(tab.address())
  record_finding(other, "Sealing", "SJ-40 Rotary jaws")
  tab.click("Record finding")
  expect tab.has_text(css("form .alert"), "since this form was opened")
  expect other.is_visible("Sealing: SJ-40, work due")
}

const splicer = "SB-2609 on Line 2 wrapper"

test "a decision is refused if another tab has done the job since its form opened" {
  (tab, other) = (open_tab("/sites/1"), open_tab("/sites/1"))
  begin_decision(tab, splicer)
  record_modification(other, splicer)
  tab.click("Record decision")
  expect tab.has_text(css("form .alert"), "since this form was opened")
}

test "two tabs each keep the other's decision" {
  (tab, other) = (open_tab("/sites/1"), open_tab("/sites/1"))
  begin_decision(tab, splicer)
  put_off(other, "SB-2304 on Line 2 wrapper", "2027-04-01")
  tab.click("Record decision")
  other.visit("/machines/2")
  expect other.count(css(".decision")) == 2
}

// Last, every form in turn: two tabs each have one filled in, and then they both save.

// There's a task for each form that changes what's on record. `about` is what it changes.
table Task    | about: Str | screen: Str             | submit: Str {
  serial      | "Line 2"   | "/machines/2"           | "Save"
  machine     | "Line 2"   | "/machines/2"           | "Save"
  deletion    | "Line 2"   | "/machines/2"           | "Yes, delete"
  decline     | "decision" | "/sites/3"              | "Record decision"
  put_off     | "decision" | "/sites/3"              | "Record decision"
  fit_here    | "spare"    | "/machines/1"           | "Record swap"
  fit_there   | "spare"    | "/machines/6"           | "Record swap"
  scrap       | "spare"    | "/modules/112"          | "Scrap it"
  finding     | "station"  | "/machines/1"           | "Record finding"
  modify      | "hood"     | "/machines/1"           | "Record modification"
  strike_out  | "jaws"     | "/modules/111"          | "Strike it out"
  customer    | "customer" | "/"                     | "Save"
  site        | "site"     | "/sites/4"              | "Save"
  bulletin    | "bulletin" | "/bulletins/1"          | "Save"
  model       | "model"    | "/catalog?shelf=models" | "Save"
  module_type | "type"     | "/catalog?shelf=types"  | "Save"
  kit         | "kit"      | "/catalog?shelf=kits"   | "Save"
  part        | "part"     | "/catalog?shelf=parts"  | "Save"
}

// Takes every step but the last. Each tab has its own `entry` to type.
fn fill_in(task: Task, entry: Str) -> BrowserTab {
  tab = open_tab(task.screen)
  match task {
    :serial => enter(tab, "Enter serial number of Line 2 wrapper", "Serial number", entry)
    :machine => enter(tab, "Edit machine", "Name", entry)
    :deletion => for it in ["Edit machine", "Delete"] { tab.click(it) }
    :decline => begin_decision(tab, "SB-2609 on Biscuit wrapper")
    :put_off => begin_decision(tab, "SB-2609 on Biscuit wrapper", until: "2027-04-01")
    :fit_here | :fit_there => {
      tab.click("Swap Control")
      pick_used(tab, "0112", "M-0112 · PC-7 · In the store")
    }
    :scrap => tab.click("Scrap")
    :finding => for it in ["Record Infeed of Line 1 wrapper", "Empty"] { tab.click(it) }
    :modify => tab.click("Record SB-2507 on Line 1 wrapper")
    :strike_out => tab.click("Strike out SB-2502")
    :customer => enter(tab, "Edit Alpenhof Molkerei", "Name", entry)
    :site => enter(tab, "Edit site", "Name", entry)
    :bulletin => enter(tab, "Edit bulletin", "Title", entry)
    :model => enter(tab, "Edit FW 320", "Name", entry)
    :module_type => enter(tab, "Edit SJ-40", "Name", entry)
    :kit => enter(tab, "Edit K-2200", "Name", entry)
    :part => enter(tab, "Edit 100-0620", "Name", entry)
  }

  tab
}

// The sample has every station recorded, so this leaves one on Line 1 to be found.
fn forget_an_infeed() {
  var register = sample_register()
  register.inventory.scrap(ModuleId(1))
  store_register(open_tab("/"), register)
}

// Each task comes after each one that's about the same thing, and after one that isn't.
fn pairs() -> List<(Task, Task)> {
  Task.all.flat_map(
    second => Task.all
      .filter(it => it.about == second.about or Int(it) == (Int(second) + 3) % Task.all.size)
      .map(first => (first, second))
  )
}

test "the second form is refused just when the first has changed what it's about" {
  set_time_limit(120s)
  (first, second) = pairs()[each(0..pairs().size)]
  if first == second and first is :deletion | :scrap { return }  // There's nothing left to lose.
  if first == :finding or second == :finding { forget_an_infeed() }
  (tab, other) = (fill_in(second, "2650"), fill_in(first, "1250"))
  expect is_saved(other, first.submit)
  expect is_saved(tab, second.submit) == (first.about != second.about)
}

test "a backup isn't restored over what another tab has saved since its form opened" {
  tab = open_tab("/")
  open_restore_form(tab)
  expect is_saved(fill_in(:serial, "1250"), "Save")
  drop_backup(tab, json.encode(sample_register()))
  theirs = saved_text(tab)
  tab.click("Replace")
  expect saved_text(tab) == theirs
  expect tab.has_text(css("body"), "Another tab has changed the register")
}

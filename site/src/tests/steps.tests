// The steps that the page tests share. There are no tests here: each other file in this folder has
// those of one rule or one screen. A tab opens with the sample, on 1 March 2027.
import json
import test_tabs { BrowserTab, css, open_tab }
import ../rules/register { Register }

// A trip's are its jobs due, jobs that may follow, jobs left out, nameplates and kits.
pub fn figures(tab: BrowserTab) -> Text { tab.texts(css(".stats dd")).join(" ") }

// Each of a trip's kits: its number, and how many are due, to check on site and for follow-ups.
pub fn kits(tab: BrowserTab) -> List<Text> {
  tab.texts(css("#kits tbody tr")).map(row => {
    words = row.words().list()
    "{words[0]} {words[words.size - 4..words.size - 1].join(" ")}"
  })
}

pub fn saved_text(tab: BrowserTab) -> Text? { tab.stored(:unsent, "register") }

// The page takes this for another tab's save.
pub fn store_text(tab: BrowserTab, text: Str?, is_heard: Bool = true) {
  tab.store(:unsent, "register", text, is_heard: is_heard)
}

pub fn store_register(tab: BrowserTab, register: Register) {
  store_text(tab, json.encode(register))
}

// Opens a screen in a browser that has saved this register.
pub fn open_with(register: Register, screen: Str) -> BrowserTab {
  tab = open_tab(screen)
  store_register(tab, register)
  tab.reload()
  tab
}

pub fn download_backup(tab: BrowserTab) -> Text {
  for button in ["Backup", "Download a backup"] { tab.click(button) }
  (tab.downloads().last() else panic("nothing was downloaded")).text()
}

pub fn open_restore_form(tab: BrowserTab) {
  for button in ["Backup", "Restore a backup"] { tab.click(button) }
}

pub fn drop_backup(tab: BrowserTab, text: Str) {
  tab.add_file("backup.json", "application/json", text.bytes)
  tab.drop_files(css(".drop-zone"), ["backup.json"])
}

// Stops at the page's question, or at its refusal.
pub fn begin_restore(tab: BrowserTab, text: Str) {
  open_restore_form(tab)
  drop_backup(tab, text)
}

pub fn restore(tab: BrowserTab, text: Str) {
  begin_restore(tab, text)
  tab.click("Replace")
}

pub fn add_customer(tab: BrowserTab, name: Str) {
  tab.click("Add customer")
  tab.type("Name", name)
  tab.click("Save")
}

// Adds an FW 320 at Breda, where nothing else is outstanding. Each choice is a station and its
// option.
pub fn add_wrapper(serial: Str, choices: [(Str, Str)]) -> BrowserTab {
  tab = open_tab("/sites/4")
  tab.click("Add machine")
  tab.type("Name", "Mint wrapper")
  tab.type("Model", "FW 320 Flow wrapper")
  tab.type("Serial number", serial)
  for (station, option) in choices { tab.type(station, option) }
  tab.click("Save")
  tab
}

pub fn add_mint_wrapper() -> BrowserTab { add_wrapper("1250", [("Infeed", "IF-10 Lug chain")]) }

// Records what's at one of the stations of that wrapper.
pub fn record_finding(tab: BrowserTab, station: Str, found: Str) {
  tab.click("Record {station} of Mint wrapper")
  tab.click(found)
  tab.click("Record finding")
}

// Opens a record's form, changes one field and saves it.
pub fn revise(tab: BrowserTab, screen: Str, button: Str, field: Str, text: Str) {
  tab.visit(screen)
  tab.click(button)
  tab.type(css("dialog [aria-label='{field}']"), text)
  tab.click("Save")
}

// Fills in a form that's open, and saves it.
pub fn save_serial(tab: BrowserTab, serial: Str) {
  tab.type("Serial number", serial)
  tab.click("Save")
}

pub const used_choice = "One from the store or another machine"

// In a swap's form, searches for a used module and picks one of those offered.
pub fn pick_used(tab: BrowserTab, search: Str, offer: Str) {
  tab.click(used_choice)
  tab.type("Used module", search)
  tab.click(offer)
}

// From here on, `job` is a bulletin and a machine, as in "SB-2609 on Line 2 wrapper".
pub fn record_swap(tab: BrowserTab, job: Str) {
  for button in ["Record {job}", "Record swap"] { tab.click(button) }
}

pub fn record_modification(tab: BrowserTab, job: Str) {
  for button in ["Record {job}", "Record modification"] { tab.click(button) }
}

pub fn begin_decision(tab: BrowserTab, job: Str, until: Str? = none) {
  tab.click("Put off or decline {job}")
  tab.click(if until is none { "Declined it" } else { "Put it off" })
  if until is some(day) { tab.type("Until", day) }
  tab.type("Who decided", "Works manager")
}

pub fn decline(tab: BrowserTab, job: Str, reason: Str = "") {
  begin_decision(tab, job)
  if not reason.is_empty() { tab.type("Reason", reason) }
  tab.click("Record decision")
}

pub fn put_off(tab: BrowserTab, job: Str, until: Str) {
  begin_decision(tab, job, until: until)
  tab.click("Record decision")
}

// Each way in which someone can write to the register.
pub type Write = record | work | deletion | undo | redo | replacement

// From the first screen, takes every step but the last, and returns the button for that.
pub fn lead_up_to(tab: BrowserTab, write: Write) -> Text {
  add_customer(tab, "Zwieback KG")
  clicks: List<Text> = match write {
    :record => ["Edit Zwieback KG", "Save"]
    :work => ["Plan a trip to Wangen", "Record SB-2601 on Slice packer", "Record swap"]
    :deletion => ["Edit Zwieback KG", "Delete", "Yes, delete"]
    :undo => ["Undo"]
    :redo => ["Undo", "Redo"]
    :replacement => ["Backup", "Start an empty register", "Replace"]
  }

  last = clicks.size - 1
  for target in clicks[..last] { tab.click(target) }

  clicks[last]
}

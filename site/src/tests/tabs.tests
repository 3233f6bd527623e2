// Two tabs share one register, and neither may lose what the other has saved.
import test_tabs { BrowserTab, css, open_tab }
import ./steps {
  Write, add_customer, download_backup, figures, lead_up_to, record_modification, save_serial,
  saved_text, store_text,
}

with test_tabs

fn has_saved(tab: BrowserTab, name: Str) -> Bool {
  saved_text(tab) is some(it) and it.contains(name)
}

// Another tab adds Brezel AG, and this one doesn't hear of it, as happens while it's frozen.
fn miss_a_save(tab: BrowserTab) {
  other = open_tab("/", browser: "other")
  store_text(other, saved_text(tab))
  add_customer(other, "Brezel AG")
  store_text(tab, saved_text(other), is_heard: false)
}

test "a new customer doesn't replace one that its tab hasn't heard of" {
  tab = open_tab("/")
  miss_a_save(tab)
  add_customer(tab, "Zwieback KG")
  expect has_saved(tab, "Brezel AG")

  // The form has kept what was typed, and a second try is saved.
  tab.click("Save")
  tab.reload()
  expect tab.is_visible("Edit Brezel AG") and tab.is_visible("Edit Zwieback KG")
}

test "Undo doesn't erase a customer that its tab hasn't heard of" {
  tab = open_tab("/")
  add_customer(tab, "Zwieback KG")
  miss_a_save(tab)
  tab.click("Undo")
  expect has_saved(tab, "Brezel AG")
}

test "undoing a change that couldn't be saved doesn't erase what another tab has saved since" {
  (tab, other) = (open_tab("/"), open_tab("/"))
  tab.set_storage_full(true)
  add_customer(tab, "Zwieback KG")
  tab.set_storage_full(false)
  add_customer(other, "Brezel AG")
  tab.click("Undo")
  expect has_saved(other, "Brezel AG")
}

test "nothing is written over a register that the tab wasn't showing" {
  tab = open_tab("/")
  button = lead_up_to(tab, Write.all[each(0..Write.all.size)])
  miss_a_save(tab)
  theirs = saved_text(tab)
  tab.click(button)
  expect saved_text(tab) == theirs
  expect tab.has_text(css("body"), "Another tab has changed the register")
  expect tab.is_disabled("Undo") and tab.is_disabled("Redo")
}

test "a backup has a save that its tab hadn't heard of" {
  tab = open_tab("/")
  miss_a_save(tab)
  expect download_backup(tab) == saved_text(tab)
}

test "a change that couldn't be saved is still in its tab's backup after another tab has saved" {
  (tab, other) = (open_tab("/"), open_tab("/"))
  tab.set_storage_full(true)
  add_customer(tab, "Zwieback KG")
  tab.set_storage_full(false)
  add_customer(other, "Brezel AG")
  expect download_backup(tab).contains("Zwieback KG")
}

test "renaming a machine doesn't put back a serial number that another tab has corrected" {
  (tab, other) = (open_tab("/machines/10"), open_tab("/machines/10"))
  for it in [tab, other] { it.click("Edit machine") }
  save_serial(other, "1260")
  tab.type("Name", "Fudge wrapper")
  tab.click("Save")
  expect other.texts(css("h1")) == ["Toffee wrapper 1 open"]
  expect tab.has_text(css("form .alert"), "since this form was opened")
}

test "an open form doesn't bring back a machine that another tab has deleted" {
  (tab, other) = (open_tab("/machines/1"), open_tab("/machines/1"))
  for it in [tab, other] { it.click("Edit machine") }
  other.click("Delete")
  other.click("Yes, delete")
  tab.click("Save")
  expect other.texts(css("h1")) == ["That machine isn't in the register"]
  expect tab.has_text(css("form .alert"), "since this form was opened")
}

test "an open form can still be saved after another tab has changed some other record" {
  (screen, button) = each(
    ("/", "Edit Alpenhof Molkerei"),
    ("/sites/1", "Edit site"),
    ("/machines/1", "Edit machine"),
    ("/bulletins/1", "Edit bulletin"),
    ("/catalog?shelf=models", "Edit FW 320"),
    ("/catalog?shelf=types", "Edit SJ-40"),
    ("/catalog?shelf=kits", "Edit K-2200"),
    ("/catalog?shelf=parts", "Edit 100-0620"),
  )

  tab = open_tab(screen)
  tab.click(button)
  add_customer(open_tab("/"), "Brezel AG")
  tab.click("Save")
  expect tab.is_enabled("Undo") and has_saved(tab, "Brezel AG")
}

test "a swap that another tab has recorded isn't recorded again" {
  (tab, other) = (open_tab("/machines/1"), open_tab("/machines/1"))
  for it in [tab, other] { it.click("Record SB-2304 on Line 1 wrapper") }
  other.click("Record swap")
  record_modification(other, "SB-2502 on Line 1 wrapper")
  tab.click("Record swap")
  expect other.texts(css("h1")) == ["Line 1 wrapper 1 open"]
  expect tab.has_text(css("form .alert"), "since this form was opened")
}

const enter_serial = "Enter serial number of Line 2 wrapper"

test "a serial number doesn't replace one that another tab has entered" {
  (tab, other) = (open_tab("/sites/1"), open_tab("/sites/1"))
  for it in [tab, other] { it.click(enter_serial) }
  save_serial(other, "1250")
  theirs = saved_text(other)
  save_serial(tab, each("2650", "1250"))
  expect saved_text(tab) == theirs
  expect tab.has_text(css("form .alert"), "since this form was opened")

  tab.click("Cancel")
  expect figures(tab) == "5 2 0 0 8"
  tab.click("Line 2 wrapper")
  expect tab.has_text(css("hgroup"), "no. 1250")
  expect tab.texts(css(".timeline li > span:not(.badges)"))
    == ["Recorded the serial number as 1250."]

  tab.click("Edit machine")
  save_serial(tab, "2650")
  expect figures(other) == "4 1 0 0 6"
}

test "a serial number can be entered after another tab has added a customer" {
  (tab, other) = (open_tab("/sites/1"), open_tab("/"))
  tab.click(enter_serial)
  add_customer(other, "Brezel AG")
  save_serial(tab, "1250")
  other.reload()
  expect other.is_visible("Edit Brezel AG") and other.is_visible("FW 320 · no. 1250")
}

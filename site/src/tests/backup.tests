import json
import test_tabs { css, open_tab }
import ../rules/ids { MachineId }
import ../rules/register { Machine }
import ../sample/sample { sample_register }
import ./steps { Write, add_customer, begin_restore, download_backup, figures, lead_up_to, record_modification, record_swap, store_text }

with test_tabs

test "a backup brings back recorded work after the register has been emptied" {
  tab = open_tab("/sites/2")
  record_swap(tab, "SB-2601 on Slice packer")
  backup = download_backup(tab)
  tab.click("Sites")
  tab.click("Backup")
  tab.click("Start an empty register")
  tab.click("Replace")
  expect figures(tab) == "0 0 0 0 0"

  begin_restore(tab, backup)
  expect tab.is_visible("It has 0 machines now, and would have 11.")
  tab.click("Replace")
  tab.reload()
  expect figures(tab) == "11 5 3 2 5"
}

test "a file that isn't a whole register is refused" {
  orphan = `{"inventory":{"modules":[],"last_id":0},"next_id":9,"sites":[[1,{"id":1,"customer":2,"name":"Ulm"}]]}`
  text = each("", "\{}", "not JSON", orphan)
  tab = open_tab("/")
  begin_restore(tab, text)
  expect tab.has_text(css("dialog .alert"), "nothing was changed") and tab.count(css(".site")) == 4
}

test "a backup in which the next new machine would overwrite an old one is refused" {
  var register = sample_register()
  id = MachineId(register.next_id)
  register.machines[id] = Machine { ..register.machines[MachineId(2)], id }

  tab = open_tab("/")
  begin_restore(tab, json.encode(register))
  expect tab.has_text(css("dialog .alert"), "nothing was changed")
}

test "saved text that can't be read is reported, and can be rescued" {
  tab = open_tab("/")
  store_text(tab, "damaged")
  tab.reload()
  tab.click("Download what was saved")
  expect tab.downloads()[0].text() == "damaged"
}

test "saved text that can't be read can still be rescued after a change to the sample" {
  tab = open_tab("/")
  store_text(tab, "damaged")
  add_customer(tab, "Brezel AG")
  tab.click("Backup")
  tab.click("Download the register that couldn't be read")
  expect tab.downloads()[0].text() == "damaged"
}

test "saved text that can't be read can be rescued after any write, and a reload" {
  tab = open_tab("/")
  expect tab.has_text(css("main"), "try anything")
  store_text(tab, "damaged")
  expect not tab.has_text(css("main"), "try anything")

  tab.click(lead_up_to(tab, Write.all[each(0..Write.all.size)]))
  tab.reload()
  tab.click("Backup")
  tab.click("Download the register that couldn't be read")
  expect tab.downloads()[0].text() == "damaged"
}

test "a change that the browser couldn't save is reported, and is still in a backup" {
  tab = open_tab("/machines/6")
  tab.set_storage_full(true)
  record_swap(tab, "SB-2601 on Slice packer")
  expect tab.has_text(css("main > .alert"), "couldn't save the latest change")
  expect download_backup(tab).contains("Fitted PC-7 (M-0113) to Slice packer")
}

test "work that the browser couldn't save is announced as unsaved, and a reload asks first" {
  tab = open_tab("/sites/1")
  tab.set_storage_full(true)
  record_modification(tab, "SB-2609 on Line 2 wrapper")
  expect tab.is_visible("Not saved in this browser: Modification recorded. Closes SB-2609.")
  tab.reload()
  expect tab.browser_messages() == ["Leave site?"]
}

test "any write is announced as unsaved, and guarded, just when the browser couldn't keep it" {
  tab = open_tab("/")
  button = lead_up_to(tab, Write.all[each(0..Write.all.size)])
  is_full = each(false, true)
  tab.set_storage_full(is_full)
  tab.click(button)
  expect tab.has_text(css("body"), "Not saved in this browser") == is_full

  // Going to another screen loses nothing, so only the reload is asked about.
  tab.click("Bulletins")
  tab.reload()
  expect tab.address() == "/bulletins"
  expect tab.browser_messages().join("") == if is_full { "Leave site?" } else { "" }
}

test "a save that works brings the one that failed with it" {
  tab = open_tab("/")
  tab.set_storage_full(true)
  add_customer(tab, "Brezel AG")
  tab.set_storage_full(false)
  add_customer(tab, "Zwieback KG")
  tab.reload()
  expect tab.is_visible("Edit Brezel AG") and tab.browser_messages().is_empty()
}

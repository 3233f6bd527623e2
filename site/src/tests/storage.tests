// What happens when the browser can't read the saved register, or can't save a change.
import test_tabs { css, open_tab }
import ./steps {
  Write, add_customer, download_backup, lead_up_to, record_modification, record_swap, store_text,
}

with test_tabs

test "saved text that can't be read is reported, and can be rescued" {
  tab = open_tab("/")
  store_text(tab, "damaged")
  tab.reload()
  tab.click("Download what was saved")
  expect tab.downloads()[0].text() == "damaged"
}

test "saved text that can't be read can still be rescued after a change to the sample" {
  tab = open_tab("/")
  store_text(tab, "damaged")
  add_customer(tab, "Brezel AG")
  tab.click("Backup")
  tab.click("Download the register that couldn't be read")
  expect tab.downloads()[0].text() == "damaged"
}

test "saved text that can't be read can be rescued after any write, and a reload" {
  tab = open_tab("/")
  expect tab.has_text(css("main"), "try anything")
  store_text(tab, "damaged")
  expect not tab.has_text(css("main"), "try anything")

  tab.click(lead_up_to(tab, Write.all[each(0..Write.all.size)]))
  tab.reload()
  tab.click("Backup")
  tab.click("Download the register that couldn't be read")
  expect tab.downloads()[0].text() == "damaged"
}

test "a change that the browser couldn't save is reported, and is still in a backup" {
  tab = open_tab("/machines/6")
  tab.set_storage_full(true)
  record_swap(tab, "SB-2601 on Slice packer")
  expect tab.has_text(css("main > .alert"), "couldn't save the latest change")
  expect download_backup(tab).contains("Fitted PC-7 (M-0113) to Slice packer")
}

test "work that the browser couldn't save is announced as unsaved, and a reload asks first" {
  tab = open_tab("/sites/1")
  tab.set_storage_full(true)
  record_modification(tab, "SB-2609 on Line 2 wrapper")
  expect tab.is_visible("Not saved in this browser: Modification recorded. Closes SB-2609.")
  tab.reload()
  expect tab.browser_messages() == ["Leave site?"]
}

test "any write is announced as unsaved, and guarded, just when the browser couldn't keep it" {
  tab = open_tab("/")
  button = lead_up_to(tab, Write.all[each(0..Write.all.size)])
  is_full = each(false, true)
  tab.set_storage_full(is_full)
  tab.click(button)
  expect tab.has_text(css("body"), "Not saved in this browser") == is_full

  // Going to another screen loses nothing, so only the reload is asked about.
  tab.click("Bulletins")
  tab.reload()
  expect tab.address() == "/bulletins"
  expect tab.browser_messages().join("") == if is_full { "Leave site?" } else { "" }
}

test "a save that works brings the one that failed with it" {
  tab = open_tab("/")
  tab.set_storage_full(true)
  add_customer(tab, "Brezel AG")
  tab.set_storage_full(false)
  add_customer(tab, "Zwieback KG")
  tab.reload()
  expect tab.is_visible("Edit Brezel AG") and tab.browser_messages().is_empty()
}

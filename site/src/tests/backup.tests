// Downloading a backup, and restoring one.
import json
import test_tabs { css, open_tab }
import ../rules/ids { MachineId }
import ../rules/register { Machine }
import ../sample/sample { sample_register }
import ./steps { begin_restore, download_backup, figures, record_swap }

with test_tabs

test "a backup brings back recorded work after the register has been emptied" {
  tab = open_tab("/sites/2")
  record_swap(tab, "SB-2601 on Slice packer")
  backup = download_backup(tab)
  tab.click("Sites")
  tab.click("Backup")
  tab.click("Start an empty register")
  tab.click("Replace")
  expect figures(tab) == "0 0 0 0 0"

  begin_restore(tab, backup)
  expect tab.is_visible("It has 0 machines now, and would have 11.")
  tab.click("Replace")
  tab.reload()
  expect figures(tab) == "11 5 3 2 5"
}

test "a file that isn't a whole register is refused" {
  orphan = `{"inventory":{"modules":[],"last_id":0},"next_id":9,"sites":[[1,{"id":1,"customer":2,"name":"Ulm"}]]}`
  text = each("", "\{}", "not JSON", orphan)
  tab = open_tab("/")
  begin_restore(tab, text)
  expect tab.has_text(css("dialog .alert"), "nothing was changed") and tab.count(css(".site")) == 4
}

test "a backup in which the next new machine would overwrite an old one is refused" {
  var register = sample_register()
  id = MachineId(register.next_id)
  register.machines[id] = Machine { ..register.machines[MachineId(2)], id }

  tab = open_tab("/")
  begin_restore(tab, json.encode(register))
  expect tab.has_text(css("dialog .alert"), "nothing was changed")
}

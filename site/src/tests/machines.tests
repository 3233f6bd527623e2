// A machine's screen, and adding, moving and deleting one.
import test_tabs { css, open_tab }
import ../rules/catalog { Station }
import ./steps { record_swap }

with test_tabs

test "a machine's screen says how each bulletin stands, and why" {
  tab = open_tab("/machines/5")
  expect tab.texts(css("h1")) == ["Butter wrapper Clear"]
  expect tab.texts(css(".judgments .code")) == ["SB-2304", "SB-2502"]
  expect tab.texts(css(".judgments small"))
    == ["The replacement is fitted.", "M-0111 was modified on Jun 3, 2025."]

  tab.click("Why the others don't apply (4)")
  expect tab.texts(css("details small")) == [
    "It's only for serial numbers 1000–1299, 2000–2199.",
    "It's only for TF 700.",
    "No DR-3 is fitted.",
    "No FU-2 is fitted.",
  ]

  expect tab.texts(css(".timeline .badges")) == ["Closes SB-2502", "Closes SB-2304 Opens SB-2502"]
  expect tab.texts(css("tbody tr"))[3].starts_with("Sealing SJ-45 Long-dwell jaws M-0111 SB-2502")
  expect tab.texts(css(".is-modified .type")) == ["SJ-45 ✓"]
}

test "the drawing tells work that's due from work that depends on the nameplate" {
  tab = open_tab("/machines/2")
  expect tab.texts(css(".diagram .type"))
    == ["IF-10", "FU-2 !", "FB-5", "SJ-40 ?", "CK-3", "CD-4", "OF-10", "DR-1", "PC-5", "GD-1"]

  expect tab.texts(css(".is-open .type")) == ["FU-2 !"]
  expect tab.texts(css(".judgments .badge")) == ["Check on site", "Open"]
  expect tab.texts(css(".judgments small"))
    == ["Swap SJ-40 for SJ-45 if the nameplate reads 1000–1499.", "Modify FU-2."]
}

test "a bulletin that another module rules out names that module" {
  tab = open_tab("/machines/3")
  record_swap(tab, "SB-2304 on Powder bagger")
  tab.click(css("summary"))
  expect tab.is_visible("It isn't needed with PC-7.")
}

test "a new customer's machine is judged as soon as it's added" {
  set_time_limit(120s)
  tab = open_tab("/")
  tab.click("Add customer")
  tab.type("Name", "   ")
  tab.click("Save")
  expect tab.is_visible("Fill in the form first.")
  tab.type("Name", "Brezel AG")
  tab.click("Save")

  tab.click("Add site")
  tab.type(css("dialog select"), "Brezel AG")
  tab.type("Name", "Ulm")
  tab.click("Save")
  tab.click("Plan a trip to Ulm")
  expect tab.is_visible("No machines are recorded here yet.")

  (sealing, badge) = each(("SJ-40 Rotary jaws", "1 open"), ("Empty", "No modules recorded"))
  tab.click("Add machine")
  tab.type("Name", "Pretzel bagger")
  tab.type("Model", "VB 500 Bagger")
  tab.type("Serial number", "1000")
  for station in Station.all { tab.type(station.label, "Empty") }
  tab.type("Sealing", sealing)
  tab.click("Save")
  expect tab.texts(css(".stop .machine")) == ["Pretzel bagger VB 500 · no. 1000 {badge}"]
  expect tab.is_visible("Record which modules are fitted") == (sealing == "Empty")
  expect tab.count(css(".idle")) == 0

  // On a day when nothing was recorded, it's still not a machine with nothing to do.
  tab.click("Visit report")
  for field in ["First day", "Last day"] { tab.type(field, "2027-02-01") }
  expect tab.texts(css(".answer .badges")) == [badge] and tab.count(css(".idle")) == 0
}

test "a new machine has every module that was chosen, and is judged by their combination" {
  tab = open_tab("/sites/4")
  tab.click("Add machine")
  tab.type("Name", "Mint wrapper")
  tab.type("Model", "FW 320 Flow wrapper")
  tab.type("Film unwind", "FU-2 Automatic splicer")
  tab.type("Sealing", "Empty")
  tab.type("Cutting", "CK-2 Free-running knife")
  tab.type("Guard", "GD-1 Hinged hood")
  tab.click("Save")
  expect tab.texts(css(".job h4")) == ["Modify FU-2 Due", "Modify GD-1 Check on site"]
}

test "a machine takes its outstanding work to another site" {
  tab = open_tab("/machines/6")
  tab.click("Edit machine")
  tab.type("Site", "Breda")
  tab.click("Save")
  tab.click("Breda")
  expect tab.texts(css(".job h4")) == ["Swap PC-5 for PC-7 Due"]
}

test "a machine stays if its deletion is declined" {
  tab = open_tab("/machines/6")
  tab.click("Edit machine")
  tab.click("Delete")
  expect tab.is_visible("Its modules are deleted with it.")
  tab.press("escape")
  tab.reload()
  expect tab.texts(css("h1")) == ["Slice packer 1 open"]
}

import test_tabs { css, open_tab }
import ../rules/catalog { Station }
import ./steps { figures, save_serial }

with test_tabs

test "the nameplate decides whether the unsure work is due" {
  (serial, toast, expected) = each(
    ("1499", "Serial number recorded. Opens SB-2304.", "5 2 0 0 8"),
    ("1500", "Serial number recorded. Closes SB-2304.", "4 1 0 0 6"),
  )

  tab = open_tab("/sites/1")
  tab.click("Enter serial number of Line 2 wrapper")
  save_serial(tab, serial)
  expect tab.is_visible(toast)
  expect figures(tab) == expected
}

test "a serial number that's mistyped, or is another machine's, isn't saved" {
  tab = open_tab("/machines/10")
  tab.click("Edit machine")
  save_serial(tab, each("16x0", "-5", "1240"))
  expect tab.is_visible("Edit Toffee wrapper")
  tab.click("Cancel")
  expect tab.has_text(css("hgroup"), "no. 1620") and tab.is_disabled("Undo")
}

test "a clear machine stops being clear when its serial number is erased" {
  tab = open_tab("/machines/10")
  tab.click("Edit machine")
  save_serial(tab, "")
  expect tab.texts(css("h1")) == ["Toffee wrapper Check on site"]
  expect tab.texts(css(".timeline li > span"))
    == ["Recorded the serial number as unknown.", "Check on site: SB-2304"]
}

test "a new customer's machine is judged as soon as it's added" {
  set_time_limit(120s)
  tab = open_tab("/")
  tab.click("Add customer")
  tab.type("Name", "   ")
  tab.click("Save")
  expect tab.is_visible("Fill in the form first.")
  tab.type("Name", "Brezel AG")
  tab.click("Save")

  tab.click("Add site")
  tab.type(css("dialog select"), "Brezel AG")
  tab.type("Name", "Ulm")
  tab.click("Save")
  tab.click("Plan a trip to Ulm")
  expect tab.is_visible("No machines are recorded here yet.")

  (sealing, badge) = each(("SJ-40 Rotary jaws", "1 open"), ("Empty", "No modules recorded"))
  tab.click("Add machine")
  tab.type("Name", "Pretzel bagger")
  tab.type("Model", "VB 500 Bagger")
  tab.type("Serial number", "1000")
  for station in Station.all { tab.type(station.label, "Empty") }
  tab.type("Sealing", sealing)
  tab.click("Save")
  expect tab.texts(css(".stop .machine")) == ["Pretzel bagger VB 500 · no. 1000 {badge}"]
  expect tab.is_visible("Record which modules are fitted") == (sealing == "Empty")
  expect tab.count(css(".idle")) == 0

  // On a day when nothing was recorded, it's still not a machine with nothing to do.
  tab.click("Visit report")
  for field in ["First day", "Last day"] { tab.type(field, "2027-02-01") }
  expect tab.texts(css(".answer .badges")) == [badge] and tab.count(css(".idle")) == 0
}

test "a new machine has every module that was chosen, and is judged by their combination" {
  tab = open_tab("/sites/4")
  tab.click("Add machine")
  tab.type("Name", "Mint wrapper")
  tab.type("Model", "FW 320 Flow wrapper")
  tab.type("Film unwind", "FU-2 Automatic splicer")
  tab.type("Sealing", "Empty")
  tab.type("Cutting", "CK-2 Free-running knife")
  tab.type("Guard", "GD-1 Hinged hood")
  tab.click("Save")
  expect tab.texts(css(".job h4")) == ["Modify FU-2 Due", "Modify GD-1 Check on site"]
}

test "a machine stays if its deletion is declined" {
  tab = open_tab("/machines/6")
  tab.click("Edit machine")
  tab.click("Delete")
  expect tab.is_visible("Its modules are deleted with it.")
  tab.press("escape")
  tab.reload()
  expect tab.texts(css("h1")) == ["Slice packer 1 open"]
}

test "a site with machines can't be deleted" {
  tab = open_tab("/sites/4")
  tab.click("Edit site")
  tab.click("Delete")
  tab.click("Yes, delete")
  expect tab.is_visible("It can't be deleted while Toffee wrapper refers to it.")
}

test "Back closes a half-filled form after a yes, and it starts afresh next time" {
  tab = open_tab("/")
  tab.click("Plan a trip to Breda")
  tab.click("Edit site")
  tab.type("Name", "Bre")
  tab.back()
  tab.click("Discard")
  tab.click("Add site")
  expect tab.value("Name") == ""
}

test "a site keeps its address and notes when it passes to another customer" {
  tab = open_tab("/sites/1")
  tab.click("Edit site")
  tab.type("Customer", "Van Doorn Zoetwaren")
  tab.click("Save")
  expect tab.is_visible(
    "Van Doorn Zoetwaren · Illerau 12, 87437 Kempten · Ask for Frau Brandl at gate 2."
  )
  tab.click("Sites")
  expect tab.texts(css("tbody tr")) == [
    "Alpenhof Molkerei Wangen",
    "Nordkorn Backwaren Lübeck",
    "Van Doorn Zoetwaren Breda, Kempten",
  ]
}

test "a machine takes its outstanding work to another site" {
  tab = open_tab("/machines/6")
  tab.click("Edit machine")
  tab.type("Site", "Breda")
  tab.click("Save")
  tab.click("Breda")
  expect tab.texts(css(".job h4")) == ["Swap PC-5 for PC-7 Due"]
}

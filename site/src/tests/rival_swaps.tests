// Trips to a machine on which swaps compete for the same modules.
import test_tabs { BrowserTab, css, open_tab, role }
import ../rules/bulletin { SerialRange }
import ../rules/fixtures { north, rival_register }
import ./steps { figures, open_with }

with test_tabs

test "a trip opens for rival swaps among five types at eight stations" {
  expect figures(open_with(rival_register(List.filled(8, 5)), "/sites/1")) == "32 48 0 0 80"
}

test "a trip opens for rival swaps at ten stations, each for its own range of serial numbers" {
  var register = rival_register(List.filled(10, 4))
  register.machines[north.id].serial = none
  for at, id in register.bulletins.keys() {
    register.bulletins[id].serials = [SerialRange { first: 1001 + at, last: 2001 + at }]
  }

  expect figures(open_with(register, "/sites/1")) == "0 60 0 1 60"
}

test "a few rival swaps bring no follow-up that the visit couldn't open" {
  tab = open_tab("/bulletins/5")
  tab.click("Edit bulletin")
  pick_wrapper(tab)
  tab.type("Serial numbers", "1240, 3000-")
  tab.click("Save")

  tab.visit("/bulletins")
  tab.click("Add bulletin")
  for it in ["Number", "Title"] { tab.type(role(:field, it), "SB-2701") }
  tab.type("Module to work on", "SJ-40 Rotary jaws")
  tab.type("What to do", "Swap it for SJ-60")
  pick_wrapper(tab)
  tab.type("Serial numbers", "1240")
  tab.click("Save")

  tab.visit("/sites/1")
  expect tab.texts(css(".stop h3, .job h4"))[..6] == [
    "Line 1 wrapper", "Swap SJ-40 for SJ-45 Due", "Modify GD-1 Due", "Swap PC-5 for PC-7 Due",
    "Swap SJ-40 for SJ-60 Due", "Powder bagger",
  ]
}

fn pick_wrapper(tab: BrowserTab) {
  tab.type("Models", "FW")
  tab.click(role(:option, "FW 320"))
}

test "two bulletins that want different replacements are two jobs, and each says so" {
  tab = open_tab("/bulletins/2")
  tab.click("Edit bulletin")
  tab.type("What to do", "Swap it for SJ-60")
  tab.click("Save")
  tab.visit("/sites/1")
  warning = "so you may not need both."
  expect tab.is_visible("Takes K-4501. Another job swaps this module for SJ-60, {warning}")
  expect tab.is_visible("Takes K-4501 + K-4510. Another job swaps this module for SJ-45, {warning}")
  expect tab.texts(css("#kits tbody tr"))[1] == "K-4501 Long-dwell jaw conversion 3 1 0 4"
}

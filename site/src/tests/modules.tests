// The list of modules, and one module's screen.
import test_tabs { css, open_tab }
import ./steps { pick_used }

with test_tabs

test "a spare that's modified in the workshop opens nothing when it's fitted" {
  tab = open_tab("/modules")
  tab.click("Add a spare")
  tab.type("Module type", "SJ-45 Long-dwell jaws")
  tab.click("Add")
  tab.click("M-0113")
  tab.click("Record SB-2502")
  tab.click("Record modification")

  tab.visit("/machines/1")
  tab.click("Sealing: SJ-40, work due")
  pick_used(tab, "0113", "M-0113 · SJ-45 with SB-2502 · In the store")
  tab.click("Record swap")
  expect tab.is_visible("Swap recorded. Closes SB-2304. Closes SB-2411.")

  tab.click("M-0113")
  expect tab.texts(css(".timeline li > span:not(.badges)")) == [
    "Fitted SJ-45 (M-0113) to Line 1 wrapper at Kempten. SJ-40 (M-0004) went to the store.",
    "Modified SJ-45 (M-0113) as SB-2502 prescribes.",
    "Booked SJ-45 (M-0113) into the store.",
  ]
}

test "the list says where each module is" {
  expect open_tab("/modules").texts(css("tbody tr"))[..2] == [
    "M-0112 PC-7 Touch control Control In the store",
    "M-0111 SJ-45 Long-dwell jaws Sealing Butter wrapper at Wangen SB-2502",
  ]
}

test "striking out a modification opens its bulletin again" {
  tab = open_tab("/modules/111")
  expect tab.texts(css(".list .code, .list .badge")) == ["SB-2502", "Done Jun 3, 2025"]
  tab.click("Strike out SB-2502")
  tab.click("Strike it out")
  expect tab.is_visible("Modification struck out. Opens SB-2502.")
}

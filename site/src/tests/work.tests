// Recording swaps and modifications, and what they open and close.
import test_tabs { css, open_tab }
import ./steps { pick_used, record_modification, record_swap, used_choice }

with test_tabs

const modified_jaws = "M-0111 · SJ-45 with SB-2502 · Butter wrapper at Wangen"

test "a swap closes two bulletins and opens a third, as its preview said" {
  tab = open_tab("/machines/1")
  tab.click("Record SB-2304 on Line 1 wrapper")
  expect tab.texts(css(".preview .badge")) == ["Closes SB-2304", "Closes SB-2411", "Opens SB-2502"]
  tab.type("Done on", "2020-02-03")
  tab.click("Record swap")
  expect tab.is_visible("Swap recorded. Closes SB-2304. Closes SB-2411. Opens SB-2502.")

  tab.reload()
  expect tab.texts(css(".judgments .code")) == ["SB-2507", "SB-2502", "SB-2304", "SB-2411"]
  expect tab.texts(css(".judgments .badge")) == ["Open", "Open", "Done", "Done"]
  expect tab.texts(css(".timeline small")) == ["Feb 3, 2020"]

  record_modification(tab, "SB-2502 on Line 1 wrapper")
  expect tab.texts(css("h1")) == ["Line 1 wrapper 1 open"]
}

test "modified jaws bring their modification to another machine, and leave none behind" {
  tab = open_tab("/machines/7")
  tab.click("Sealing: SJ-45, work due")
  pick_used(tab, "butter", modified_jaws)
  expect tab.texts(css(".preview > div")) == [
    "Biscuit wrapper at Lübeck Closes SB-2502",
    "Butter wrapper at Wangen No bulletin opens or closes.",
  ]

  tab.click("Record swap")
  expect tab.is_visible("M-0111 was modified on Jun 3, 2025.")

  tab.visit("/machines/5")
  tab.click("Sealing: –, empty")
  tab.click("New SJ-45 Long-dwell jaws")
  tab.click("Record swap")
  expect tab.is_visible("Swap recorded. Opens SB-2502.")
}

test "taking another machine's module shows what that opens there, before and afterward" {
  tab = open_tab("/machines/3")
  record_swap(tab, "SB-2304 on Powder bagger")

  // The bagger's new jaws need no cut-out only because it has the touch control.
  tab.visit("/machines/6")
  tab.click("Control: PC-5, work due")
  pick_used(tab, "powder", "M-0029 · PC-7 · Powder bagger at Kempten")
  expect tab.texts(css(".preview > div"))
    == ["Slice packer at Wangen Closes SB-2601", "Powder bagger at Kempten Opens SB-2502"]

  tab.click("Record swap")
  tab.visit("/machines/3")
  expect tab.texts(css(".timeline .badges")) == ["Opens SB-2502", "Closes SB-2304"]
}

test "a swap at one station can close a bulletin on another" {
  tab = open_tab("/machines/1")
  tab.press_in("Cutting: CK-2, nothing due", "enter")
  tab.click(each("New CK-3 Braked knife", "Nothing"))
  tab.click("Record swap")
  expect tab.is_visible("Swap recorded. Closes SB-2507.")
}

test "used modules in the store are offered first, and taking a fitted one brings a warning" {
  tab = open_tab("/machines/6")
  for button in ["Swap Control", used_choice] { tab.click(button) }
  tab.type("Used module", "PC-7")
  expect tab.texts(css(".picker [role=option]")) == [
    "M-0112 · PC-7 · In the store",
    "M-0029 · PC-7 · Powder bagger at Kempten",
    "M-0039 · PC-7 · Cheese packer at Kempten",
  ]

  tab.click("M-0029 · PC-7 · Powder bagger at Kempten")
  expect tab.is_visible("This leaves the station empty on Powder bagger at Kempten.")
}

test "typing over a picked module, or choosing again, takes the pick back" {
  tab = open_tab("/machines/7")
  tab.click("Sealing: SJ-45, work due")
  pick_used(tab, "butter", modified_jaws)
  if each(true, false) {
    tab.type("Used module", "something else")
  } else {
    tab.click("Nothing")
    tab.click(used_choice)
  }

  tab.click("Record swap")
  expect tab.is_visible("Fill in the form first.")
}

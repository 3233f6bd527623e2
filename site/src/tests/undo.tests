// Undo and Redo.
import test_tabs { css, open_tab }
import ./steps { add_customer, figures, record_swap }

with test_tabs

test "a canceled swap changes nothing, and a recorded one can be undone and redone" {
  tab = open_tab("/machines/6")
  tab.click("Record SB-2601 on Slice packer")
  tab.press("escape")
  expect tab.is_disabled("Undo")

  tab.click("Record SB-2601 on Slice packer")
  tab.double_click("Record swap")
  expect tab.texts(css("h1")) == ["Slice packer Clear"] and tab.count(css(".timeline li")) == 1
  tab.click("Undo")
  expect tab.texts(css("h1")) == ["Slice packer 1 open"] and tab.count(css(".timeline li")) == 0
  tab.click("Redo")
  expect tab.texts(css("h1")) == ["Slice packer Clear"]
}

test "emptying the register can be declined, or undone" {
  tab = open_tab("/")
  tab.click("Start your own register")
  tab.click("Cancel")
  expect tab.count(css(".site")) == 4
  tab.click("Start your own register")
  tab.click("Replace")
  for (screen, things) in [
    ("Modules", "modules"), ("Bulletins", "bulletins"), ("Catalog", "kits"),
  ] {
    tab.click(screen)
    expect tab.is_visible("There are no {things} yet.")
  }

  tab.click("Undo")
  tab.click("Sites")
  expect tab.count(css(".site")) == 4
}

test "Undo and Redo say what they did, and the trip follows" {
  tab = open_tab("/sites/2")
  record_swap(tab, "SB-2601 on Slice packer")
  tab.click("Undo")
  expect tab.is_visible("Undone: Swap recorded.") and figures(tab) == "1 0 0 0 1"
  tab.click("Redo")
  expect tab.is_visible("Redone: Swap recorded.") and figures(tab) == "0 0 0 0 0"
}

test "Undo reaches back 50 changes" {
  set_time_limit(5m)
  tab = open_tab("/")
  for number in 1..=51 { add_customer(tab, "C{number}") }
  for _ in 0..50 { tab.click("Undo") }
  expect tab.is_disabled("Undo")
  expect tab.texts(css("tbody td:first-child"))
    == ["Alpenhof Molkerei", "C1", "Nordkorn Backwaren", "Van Doorn Zoetwaren"]
}

// Stations that nobody has looked at.
import test_tabs { css, open_tab }
import ./steps {
  add_mint_wrapper, add_wrapper, download_backup, figures, record_finding, record_modification,
  record_swap, restore,
}

with test_tabs

test "a machine isn't clear while nobody has seen its jaws or its hood" {
  tab = add_mint_wrapper()
  expect tab.texts(css(".stop .machine", showing: "Mint wrapper"))
    == ["Mint wrapper FW 320 · no. 1250 Check on site"]
  expect figures(tab) == "0 4 0 0 5"
  expect tab.texts(css("#kits tbody tr")) == [
    "K-2200 Dancer arm reinforcement 0 1 0 1",
    "K-4501 Long-dwell jaw conversion 0 1 0 1",
    "K-4510 Servo synchronization 0 1 0 1",
    "K-4520 Thermal cut-out 0 1 0 1",
    "K-7100 Hood lock 0 1 0 1",
  ]
}

test "a swap that hangs on an unrecorded drive brings its follow-up" {
  tab = add_wrapper("1630", [
    ("Sealing", "SJ-40 Rotary jaws"),
    ("Film unwind", "FU-1 Single reel"),
    ("Control", "PC-5 Keypad control"),
  ])
  expect tab.texts(css(".job .badge, .job .code"))
    == ["Check on site", "SB-2411", "Follow-up", "SB-2502"]
  expect tab.texts(css("#kits tbody tr")) == [
    "K-4501 Long-dwell jaw conversion 0 1 0 1",
    "K-4510 Servo synchronization 0 1 0 1",
    "K-4520 Thermal cut-out 0 0 1 1",
  ]
}

test "a machine's page and drawing tell a module, an empty station and an unrecorded one apart" {
  tab = add_wrapper("1250", [("Infeed", "IF-10 Lug chain"), ("Film unwind", "Empty")])
  tab.click("Mint wrapper")
  expect tab.texts(css("tbody tr"))[..3] == [
    "Infeed IF-10 Lug chain M-0113 Swap",
    "Film unwind Empty Swap",
    "Forming Not recorded Record",
  ]
  expect tab.texts(css(".diagram .type"))[..3] == ["IF-10", "–", "?"]
  expect tab.is_visible("Film unwind: –, empty") and tab.is_visible("Forming: ?, not recorded")

  // Its empty station doesn't stand in the way of deleting it.
  for button in ["Edit machine", "Delete", "Yes, delete"] { tab.click(button) }
  expect tab.is_visible("That machine isn't in the register")
}

fn look_at(stations: [Str]) -> List<Text> {
  stations.map(it => "Look at {it} to see whether it applies.")
}

test "the trip and the machine name the stations to look at, and no job can be recorded yet" {
  tab = add_mint_wrapper()
  expect tab.texts(css(".job .code")) == ["SB-2304", "SB-2411", "SB-2507", "SB-2502", "SB-2609"]
  expect tab.texts(css(".job .look")) == look_at([
    "Sealing",
    "Sealing and Drive",
    "Guard and Cutting",
    "Sealing and Control",
    "Film unwind",
  ])
  expect tab.texts(css(".to-check button"))
    == ["Film unwind", "Sealing", "Cutting", "Drive", "Control", "Guard"]
  expect tab.is_visible("Takes K-7100.")
  expect tab.texts(css(".job button")) == List<Text>.filled(4, "Put off or decline")

  tab.click("Mint wrapper")
  expect tab.texts(css(".judgments .code"))
    == ["SB-2304", "SB-2507", "SB-2502", "SB-2411", "SB-2609"]
  expect tab.texts(css(".judgments .badge")).all(it => it == "Check on site")
  expect tab.is_visible("Modify GD-1. Look at Guard and Cutting to see whether it applies.")
  expect tab.count(css(".judgments button")) == 0
  tab.click("Why the others don't apply (1)")
  expect tab.texts(css("details .code")) == ["SB-2601"]
}

test "a bulletin can hang on the nameplate and on a station at once" {
  tab = add_wrapper("", [])
  expect figures(tab) == "0 4 0 1 5"
  expect tab.is_visible("Takes K-7100. It's needed only if the serial number is in range.")
  expect tab.is_visible("Takes K-2200.")
  tab.click("Mint wrapper")
  expect tab.texts(css(".judgments small"))[0]
    == "Swap SJ-40 for SJ-45 if the nameplate reads 1000–1499. Look at Sealing to see whether it applies."
}

test "jaws that are found on the trip make their swap due, as the preview said, until Undo" {
  tab = add_mint_wrapper()
  before = tab.texts(css("main"))
  tab.click("Record Sealing of Mint wrapper")
  tab.click("SJ-40 Rotary jaws")
  expect tab.texts(css(".preview .badge")) == ["Closes SB-2502", "Opens SB-2304"]
  tab.click("Record finding")

  expect tab.texts(css(".stop .machine"))[0]
    == "Mint wrapper FW 320 · no. 1250 1 open Check on site"
  expect tab.texts(css(".need-due h4, .need-due .code"))
    == ["Swap SJ-40 for SJ-45 Due", "SB-2304", "SB-2411"]
  expect tab.texts(css(".need-due .look")) == look_at(["Drive"])
  expect tab.texts(css(".job button")) == ["Record"] + List<Text>.filled(3, "Put off or decline")
  expect tab.is_visible("Record SB-2304 on Mint wrapper")
  expect tab.texts(css("#kits tbody tr"))[1..4] == [
    "K-4501 Long-dwell jaw conversion 1 0 0 1",
    "K-4510 Servo synchronization 0 1 0 1",
    "K-4520 Thermal cut-out 0 0 1 1",
  ]

  tab.click("Undo")
  expect tab.texts(css("main")) == before
}

test "a machine is cleared by findings and work, though stations that don't matter aren't recorded" {
  set_time_limit(120s)
  tab = add_mint_wrapper()
  tab.click("Mint wrapper")
  record_finding(tab, "Sealing", "SJ-40 Rotary jaws")
  record_finding(tab, "Drive", "DR-1 Line shaft")
  record_finding(tab, "Cutting", "Empty")
  tab.press_in("Film unwind: ?, not recorded", "enter")
  for button in ["Empty", "Record finding"] { tab.click(button) }
  expect tab.texts(css("h1")) == ["Mint wrapper 1 open"]

  record_swap(tab, "SB-2304 on Mint wrapper")
  expect tab.texts(css(".judgments .code, .judgments .badge"))
    == ["SB-2502", "Check on site", "SB-2304", "Done"]

  record_modification(tab, "SB-2502 on Mint wrapper")
  tab.reload()
  expect tab.texts(css("h1")) == ["Mint wrapper Clear"]
  expect tab.is_visible("Control: ?, not recorded") and tab.is_visible("Guard: ?, not recorded")
  expect tab.texts(css(".timeline li > span:not(.badges)"))[2..] == [
    "Finding: Film unwind on Mint wrapper at Breda is empty.",
    "Finding: Cutting on Mint wrapper at Breda is empty.",
    "Finding: Drive on Mint wrapper at Breda holds DR-1 (M-0115).",
    "Finding: Sealing on Mint wrapper at Breda holds SJ-40 (M-0114).",
  ]
}

test "jaws that were taken off leave an empty station, which an older backup can't vouch for" {
  tab = open_tab("/machines/3")
  for button in ["Swap Sealing", "Nothing", "Record swap"] { tab.click(button) }
  expect tab.texts(css("h1")) == ["Powder bagger Clear"] and tab.is_visible("Sealing: –, empty")

  backup = download_backup(tab)
  restore(tab, backup.replace(`"seen_empty":[[3,"sealing"]],`, ""))
  expect tab.is_visible("Sealing: ?, not recorded")
  expect tab.texts(css("h1, .judgments .code, .judgments .badge"))
    == ["Powder bagger Check on site", "SB-2304", "Check on site"]

  restore(tab, backup)
  expect tab.texts(css("h1")) == ["Powder bagger Clear"] and tab.is_visible("Sealing: –, empty")
}

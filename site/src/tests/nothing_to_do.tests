// The list of the machines that have nothing to do.
import test_tabs { BrowserTab, css, open_tab }
import ./steps { decline, figures, pick_used, record_swap, save_serial }

with test_tabs

const cheese_packer: List<Text> = [
  "Nothing to do on 1 machine",
  "Cheese packer (TF 700 · no. 3105).",
]

const butter_wrapper: List<Text> = [
  "Nothing to do on 1 machine",
  "Butter wrapper (FW 320 · no. 1388).",
]

fn stops(tab: BrowserTab) -> List<Text> { tab.texts(css(".stop h3")) }
fn reported(tab: BrowserTab) -> List<Text> { tab.texts(css(".reported h2")) }

// The list's heading and its sentence.
fn listed(tab: BrowserTab) -> List<Text> { tab.texts(css(".idle > *")) }

test "a trip lists a machine with no jobs after the blocks, and links to its page" {
  tab = open_tab("/sites/1")
  expect stops(tab) == ["Line 1 wrapper", "Powder bagger", "Line 2 wrapper"]
  expect listed(tab) == cheese_packer and tab.count(css(".stop + .idle:last-child")) == 1
  expect figures(tab) == "4 3 0 1 8"
  tab.click("Cheese packer")
  expect tab.address() == "/machines/4"
}

test "a trip with no jobs has just the list, which a machine leaves when it gets one" {
  set_time_limit(120s)
  tab = open_tab("/sites/4")
  tab.resize(390, 800)
  expect stops(tab).is_empty() and not tab.overflows_horizontally(css("html"))
  expect listed(tab) == [
    "Nothing to do on 2 machines",
    "Licorice bagger (VB 500 · no. 2610), Toffee wrapper (FW 320 · no. 1620).",
  ]

  for button in ["Toffee wrapper", "Swap Film unwind"] { tab.click(button) }
  pick_used(tab, "Biscuit", "M-0062 · FU-2 · Biscuit wrapper at Lübeck")
  tab.click("Record swap")
  tab.back()
  expect tab.texts(css(".stop h3, .job h4")) == ["Toffee wrapper", "Modify FU-2 Due"]
  expect tab.texts(css("#kits td:is(.code, :last-child)")) == ["K-2200", "1"]
  expect listed(tab) == ["Nothing to do on 1 machine", "Licorice bagger (VB 500 · no. 2610)."]
}

test "recording a machine's last job moves it to the list, and Undo brings back its block" {
  tab = open_tab("/sites/1")
  record_swap(tab, "SB-2304 on Powder bagger")
  expect stops(tab) == ["Line 1 wrapper", "Line 2 wrapper"]
  expect figures(tab) == "3 3 0 1 7"
  expect listed(tab) == [
    "Nothing to do on 2 machines",
    "Cheese packer (TF 700 · no. 3105), Powder bagger (VB 500 · no. 1410).",
  ]

  tab.click("Undo")
  expect stops(tab) == ["Line 1 wrapper", "Powder bagger", "Line 2 wrapper"]
  expect figures(tab) == "4 3 0 1 8" and listed(tab) == cheese_packer
}

test "a printed trip has the list" {
  tab = open_tab("/sites/2")
  tab.set_printing(true)
  expect stops(tab) == ["Slice packer"] and listed(tab) == butter_wrapper
}

test "a machine with no jobs keeps its block on the trip until its nameplate is read" {
  tab = open_tab("/sites/3")
  expect stops(tab) == ["Biscuit wrapper", "Muesli bagger", "Rusk bagger"]
  expect tab.is_visible("Read the serial number off the nameplate") and listed(tab).is_empty()

  tab.click("Enter serial number of Rusk bagger")
  save_serial(tab, "2700")
  expect stops(tab) == ["Biscuit wrapper", "Muesli bagger"]
  expect listed(tab) == ["Nothing to do on 1 machine", "Rusk bagger (VB 500 · no. 2700)."]
}

test "a machine whose only job is left out keeps its block" {
  tab = open_tab("/sites/2")
  decline(tab, "SB-2601 on Slice packer")
  expect tab.count(css(".job")) == 0 and tab.count(css(".left-out")) == 1
  expect stops(tab) == ["Slice packer"] and listed(tab) == butter_wrapper
}

test "a report keeps the block of a machine that was worked on, and has the list last" {
  tab = open_tab("/sites/1")
  record_swap(tab, "SB-2304 on Powder bagger")
  tab.click("Visit report")
  expect reported(tab) == ["Line 1 wrapper", "Line 2 wrapper", "Powder bagger"]
  expect tab.texts(css(".outstanding .code"))
    == ["SB-2304", "SB-2507", "SB-2411", "SB-2304", "SB-2609"]
  expect tab.texts(css(".entries .badge")) == ["Closes SB-2304"]
  expect tab.texts(css(".answer .badges")) == ["3 open", "1 open Check on site", "Clear"]
  expect listed(tab) == cheese_packer and tab.count(css(".reported + .idle + .signatures")) == 1
}

test "a report lists a clear machine only while its span has none of that machine's entries" {
  tab = open_tab("/sites/2/report")
  expect reported(tab) == ["Slice packer"] and listed(tab) == butter_wrapper
  tab.type("First day", "2025-01-01")
  tab.type("Last day", "2025-06-03")
  expect reported(tab) == ["Butter wrapper", "Slice packer"] and listed(tab).is_empty()
  tab.type("Last day", "2025-06-02")
  expect reported(tab) == ["Slice packer"] and listed(tab) == butter_wrapper
}

test "a report doesn't say that there's nothing to do on a machine with an unread nameplate" {
  tab = open_tab("/sites/3/report")
  expect reported(tab) == ["Biscuit wrapper", "Muesli bagger", "Rusk bagger"]
  expect tab.texts(css(".answer .badges"))[2] == "Check on site" and listed(tab).is_empty()
}

test "a site with no machines has no list on its trip or its report" {
  tab = open_tab("/")
  tab.click("Add site")
  tab.type(css("dialog select"), "Alpenhof Molkerei")
  tab.type("Name", "Ulm")
  for button in ["Save", "Plan a trip to Ulm"] { tab.click(button) }
  if each(false, true) { tab.click("Visit report") }
  expect tab.is_visible("No machines are recorded here yet.") and listed(tab).is_empty()
}

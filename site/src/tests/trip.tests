// A trip's jobs, kits and parts.
import test_tabs { css, open_tab }
import ./steps { figures, record_swap }

with test_tabs

test "a trip lists each machine's jobs, with one swap for two bulletins" {
  tab = open_tab("/")
  tab.click("Plan a trip to Kempten")
  expect figures(tab) == "4 3 0 1 8"
  expect tab.texts(css(".stop h3, .job h4")) == [
    "Line 1 wrapper", "Swap SJ-40 for SJ-45 Due", "Modify GD-1 Due", "Modify SJ-45 Follow-up",
    "Powder bagger", "Swap SJ-40 for SJ-45 Due",
    "Line 2 wrapper", "Modify FU-2 Due", "Swap SJ-40 for SJ-45 Check on site",
    "Modify SJ-45 Follow-up",
  ]

  expect tab.texts(css(".idle a")) == ["Cheese packer"]
  expect tab.is_visible("Takes K-4501 + K-4510, counted once for 2 bulletins.")
}

// The figures are: due, check on site, follow-up, and their total.
test "the kits and parts for a trip match a count by hand" {
  tab = open_tab("/sites/1")
  expect tab.texts(css("#kits tbody tr")) == [
    "K-2200 Dancer arm reinforcement 1 0 0 1",
    "K-4501 Long-dwell jaw conversion 2 1 0 3",
    "K-4510 Servo synchronization 1 0 0 1",
    "K-4520 Thermal cut-out 0 0 2 2",
    "K-7100 Hood lock 1 0 0 1",
  ]

  expect tab.texts(css("#parts tbody tr")) == [
    "100-0620 Cap screw M6 × 20 24 8 0 32",
    "100-1116 Cable gland M16 2 0 2 4",
    "220-0310 Dancer arm brace 1 0 0 1",
    "450-0045 Jaw assembly SJ-45 2 1 0 3",
    "450-0400 Heater cartridge, 400 W 4 2 0 6",
    "450-0712 Encoder cable, 3 m 1 0 0 1",
    "450-0880 Thermal cut-out, 240 °C 0 0 4 4",
    "710-0024 Guard lock, 24 V 1 0 0 1",
  ]
}

test "recording a job takes its kits off the list, and makes its follow-up due" {
  tab = open_tab("/sites/1")
  record_swap(tab, "SB-2304 on Line 1 wrapper")
  expect tab.texts(css("#kits tbody tr"))[1..3]
    == ["K-4501 Long-dwell jaw conversion 1 1 0 2", "K-4520 Thermal cut-out 1 0 1 2"]
}

test "the parts list can be downloaded" {
  tab = open_tab("/sites/1")
  tab.click("Download parts")
  [file] = tab.downloads() else panic("there should be one download")
  rows = file.text().replace("\"", "")
  expect file.name == "Kempten parts.csv" and rows.lines().size == 9
  expect rows.lines()[1..3]
    == ["100-0620;Cap screw M6 × 20;24;8;0;32", "100-1116;Cable gland M16;2;0;2;4"]
}

test "the kits can be downloaded" {
  tab = open_tab("/sites/1")
  tab.click("Download kits")
  expect tab.downloads()[0].text().replace("\"", "").replace("\u{feff}", "").lines() == [
    "Number;Name;Due;Check on site;Follow-up;Pack",
    "K-2200;Dancer arm reinforcement;1;0;0;1",
    "K-4501;Long-dwell jaw conversion;2;1;0;3",
    "K-4510;Servo synchronization;1;0;0;1",
    "K-4520;Thermal cut-out;0;0;2;2",
    "K-7100;Hood lock;1;0;0;1",
  ]
}

test "a job that isn't due says what it waits for, and a follow-up can't be recorded yet" {
  tab = open_tab("/sites/1")
  expect tab.texts(css(".job.need-if_confirmed small"))
    == ["Takes K-4501. It's needed only if the serial number is in range."]
  expect tab.texts(css(".job.need-follow_up small"))[0]
    == "Takes K-4520. It applies only after the swaps above."
  expect tab.texts(css(".job .actions")) == List<Text>.filled(5, "Record Put off or decline")
  expect tab.count(css(".need-follow_up button")) == 0
}

test "a site whose machines are clear has nothing to pack" {
  tab = open_tab("/sites/4")
  expect figures(tab) == "0 0 0 0 0"
  expect tab.is_visible("There's nothing to pack.")
}

test "a job with no kit says so, and leaves nothing to pack" {
  tab = open_tab("/sites/2")
  expect tab.is_visible("Combined parts list")
  tab.visit("/bulletins/5")
  for button in ["Edit bulletin", "Remove: K-9070 Touch control upgrade", "Save"] {
    tab.click(button)
  }

  tab.visit("/sites/2")
  expect figures(tab) == "1 0 0 0 0" and tab.texts(css(".job small")) == ["No kit is listed."]
  expect tab.is_visible("There's nothing to pack.") and not tab.is_visible("Combined parts list")
}

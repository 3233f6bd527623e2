// What a trip packs once the customer has decided against some of its work.
import test_tabs { BrowserTab, css, open_tab, role, wait }
import ./steps { decline, download_backup, figures, pick_used, put_off, record_modification, restore, save_serial }

with test_tabs

const splicer = "SB-2609 on Line 2 wrapper"

// Each kit's number, and how many are due, to check on site and for follow-ups.
fn kits(tab: BrowserTab) -> List<Text> {
  tab.texts(css("#kits tbody tr")).map(row => {
    words = row.words().list()
    "{words[0]} {words[words.size - 4..words.size - 1].join(" ")}"
  })
}

fn revise(tab: BrowserTab, screen: Str, button: Str, field: Str, text: Str) {
  tab.visit(screen)
  tab.click(button)
  tab.type(css("dialog [aria-label='{field}']"), text)
  tab.click("Save")
}

test "a declined job is listed apart, and its kit and screws stay at home" {
  tab = open_tab("/sites/1")
  decline(tab, splicer)
  expect figures(tab) == "3 3 1 1 7"
  expect kits(tab) == ["K-4501 2 1 0", "K-4510 1 0 0", "K-4520 0 0 2", "K-7100 1 0 0"]
  expect tab.texts(css("#parts tbody tr"))[0] == "100-0620 Cap screw M6 × 20 20 8 0 28"
  expect tab.texts(css(".left-out h4, .left-out .decision span"))
    == ["Modify FU-2 Left out", "Declined by Works manager on Mar 1, 2027."]
  expect tab.texts(css(".stop .badges"))[2] == "1 open Check on site"

  for button in ["Download kits", "Download parts"] { tab.click(button) }
  files = tab.downloads().map(file => file.text().replace("\"", ""))
  expect files[0].lines()[1..].map(row => row.first_bytes(6))
    == ["K-4501", "K-4510", "K-4520", "K-7100"]
  expect files[1].lines()[1] == "100-0620;Cap screw M6 × 20;20;8;0;28"

  tab.click("Undo")
  expect figures(tab) == "4 3 0 1 8"
}

test "a decision outlasts a reload and a backup, until it's taken back" {
  set_time_limit(120s)
  tab = open_tab("/sites/1")
  decline(tab, splicer)
  tab.reload()
  expect figures(tab) == "3 3 1 1 7"

  backup = download_backup(tab)
  for button in ["Backup", "Load the sample", "Replace"] { tab.click(button) }
  expect figures(tab) == "4 3 0 1 8"
  restore(tab, backup)
  expect figures(tab) == "3 3 1 1 7"
  tab.click("Take back the decision on SB-2609 for Line 2 wrapper")
  expect figures(tab) == "4 3 0 1 8"
}

test "a job that's put off is left out of a trip before its day, and is back on that day" {
  set_time_limit(120s)
  tab = open_tab("/sites/1")
  expect tab.value("Date of the trip") == "2027-03-01"
  put_off(tab, "SB-2304 on Line 1 wrapper", "2027-05-30")
  without: List<Text> = ["K-2200 1 0 0", "K-4501 1 1 0", "K-4520 0 0 1", "K-7100 1 0 0"]
  expect figures(tab) == "3 2 1 1 5" and kits(tab) == without
  tab.type("Date of the trip", "2027-05-29")
  expect figures(tab) == "3 2 1 1 5" and kits(tab) == without
  tab.type("Date of the trip", "2027-05-30")
  expect figures(tab) == "4 3 0 1 8"

  tab.click("Line 1 wrapper")
  tab.back()
  tab.reload()
  expect figures(tab) == "4 3 0 1 8" and tab.value("Date of the trip") == "2027-05-30"
  expect tab.texts(css(".day")) == ["Sunday, May 30, 2027"]
}

test "a trip is never for a day that has passed" {
  tab = open_tab("/sites/1?day=2027-02-01")
  expect tab.texts(css(".day")) == ["Monday, March 1, 2027"]
  tab.type("Date of the trip", each("2027-02-28", ""))
  expect tab.texts(css(".day")) == ["Monday, March 1, 2027"]
  expect tab.is_visible("This trip is for today, unless you pick a later day.")
}

test "a trip that's left open overnight takes in the work that was put off until the morning" {
  set_time_limit(120s)
  tab = open_tab("/sites/1")
  put_off(tab, splicer, "2027-03-02")
  expect figures(tab) == "3 3 1 1 7"
  wait(16h)
  expect figures(tab) == "4 3 0 1 8" and tab.texts(css(".day")) == ["Tuesday, March 2, 2027"]
}

test "a job that's left out can still be recorded, or decided again" {
  tab = open_tab("/sites/1")
  decline(tab, splicer)
  put_off(tab, splicer, "2027-04-01")
  expect tab.texts(css(".decision span"))
    == ["Put off until Apr 1, 2027 by Works manager on Mar 1, 2027."]
  record_modification(tab, splicer)
  expect figures(tab) == "3 3 0 1 7"
}

test "decisions outlast the reading of a nameplate, unless it closes their bulletin" {
  set_time_limit(120s)
  tab = open_tab("/sites/1")
  decline(tab, splicer)
  put_off(tab, "SB-2304 on Line 2 wrapper", "2027-04-01")
  expect figures(tab) == "3 1 2 1 5"
  expect kits(tab) == ["K-4501 2 0 0", "K-4510 1 0 0", "K-4520 0 0 1", "K-7100 1 0 0"]

  tab.click("Enter serial number of Line 2 wrapper")
  save_serial(tab, "1300")
  expect tab.has_text(css(".stop:has(.left-out) .machine"), "2 open")
    and figures(tab) == "3 1 2 0 5"

  tab.click("Line 2 wrapper")
  for serial in ["1600", "1300"] {
    tab.click("Edit machine")
    save_serial(tab, serial)
  }

  tab.click("Kempten")
  expect tab.texts(css(".stop:has(.left-out) h4"))
    == ["Swap SJ-40 for SJ-45 Due", "Modify SJ-45 Follow-up", "Modify FU-2 Left out"]
}

test "a declined swap comes back, with its kits, if another bulletin calls for it" {
  set_time_limit(120s)
  tab = open_tab("/sites/3")
  expect figures(tab) == "4 1 0 1 6"
  decline(tab, "SB-2411 on Muesli bagger")
  expect figures(tab) == "3 0 1 1 3"
  expect kits(tab) == ["K-2200 1 0 0", "K-4520 1 0 0", "K-7100 1 0 0"]

  revise(tab, "/bulletins/1", "Edit bulletin", "Serial numbers", "1000-2199")
  tab.visit("/sites/3")
  expect figures(tab) == "4 1 0 1 6"
  expect kits(tab)
    == ["K-2200 1 0 0", "K-4501 1 0 0", "K-4510 1 0 0", "K-4520 1 0 1", "K-7100 1 0 0"]
  tab.click("Muesli bagger")
  expect tab.texts(css(".findings li:has(.decision) .code")) == ["SB-2411"]
  expect tab.texts(css(".decision span")) == ["Declined by Works manager on Mar 1, 2027."]
}

test "declining a swap brings in the follow-up that it would have ruled out" {
  set_time_limit(120s)
  tab = open_tab("/bulletins/5")
  for button in ["Edit bulletin", "Remove: TF 700"] { tab.click(button) }
  tab.type("Models", "VB")
  tab.click(role(:option, "VB 500"))
  tab.type("Serial numbers", "2000-2199")
  tab.click("Save")
  tab.visit("/sites/3")
  expect figures(tab) == "5 1 0 1 7"
  expect kits(tab)[3..] == ["K-4520 1 0 0", "K-7100 1 0 0", "K-9070 1 1 0"]

  decline(tab, "SB-2601 on Muesli bagger")
  expect figures(tab) == "4 2 1 1 7"
  expect kits(tab)[3..] == ["K-4520 1 0 1", "K-7100 1 0 0", "K-9070 0 1 0"]
  expect tab.texts(css(".stop:has(.left-out) .need-follow_up .code")) == ["SB-2502"]
}

fn with_biscuit_declined() -> BrowserTab {
  tab = open_tab("/sites/3")
  decline(tab, "SB-2609 on Biscuit wrapper")
  expect splicer_at(tab, 3) == ["Modify FU-2 Left out"]
  tab
}

fn splicer_at(tab: BrowserTab, site: Int) -> List<Text> {
  tab.visit("/sites/{site}")
  tab.texts(css(".stop h4")).filter(it => it.contains("FU-2"))
}

fn fit_splicer(tab: BrowserTab, machine: Int, from: Str) {
  tab.visit("/machines/{machine}")
  tab.click("Swap Film unwind")
  pick_used(tab, from, "M-0062 · FU-2 · {from}")
  tab.click("Record swap")
}

test "a decision doesn't travel with its module, or wait for it to come back" {
  set_time_limit(120s)
  tab = with_biscuit_declined()
  fit_splicer(tab, 10, "Biscuit wrapper at Lübeck")
  expect splicer_at(tab, 4) == ["Modify FU-2 Due"] and kits(tab) == ["K-2200 1 0 0"]
  fit_splicer(tab, 7, "Toffee wrapper at Breda")
  expect splicer_at(tab, 3) == ["Modify FU-2 Due"]
}

test "a decision ends when its machine or its site passes to another customer" {
  set_time_limit(120s)
  (screen, button, field, choice, site) = each(
    ("/machines/7", "Edit machine", "Site", "Breda", 4),
    ("/sites/3", "Edit site", "Customer", "Van Doorn Zoetwaren", 3),
  )

  tab = with_biscuit_declined()
  revise(tab, screen, button, field, choice)
  expect splicer_at(tab, site) == ["Modify FU-2 Due"]
}

test "a decision outlasts new instructions, and ends for good with a higher urgency" {
  set_time_limit(120s)
  tab = with_biscuit_declined()
  tab.visit("/bulletins/6")
  tab.click("Edit bulletin")
  tab.type("Instructions", "Use the longer brace.")
  tab.click("Save")
  expect splicer_at(tab, 3) == ["Modify FU-2 Left out"]

  for urgency in ["Mandatory", "Recommended"] {
    revise(tab, "/bulletins/6", "Edit bulletin", "Urgency", urgency)
    expect splicer_at(tab, 3) == ["Modify FU-2 Due"]
  }
}

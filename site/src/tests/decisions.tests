// Which decisions can be made, and how long they last. left_out.tests has what they do to a trip.
import test_tabs { BrowserTab, css, open_tab }
import ./steps {
  begin_decision, decline, download_backup, figures, kits, pick_used, put_off, restore, revise,
  save_serial, saved_text,
}

with test_tabs

const splicer = "SB-2609 on Line 2 wrapper"
const line_1_swap = "SB-2304 on Line 1 wrapper"
const take_back_splicer = "Take back the decision on SB-2609 for Line 2 wrapper"

test "a decision shows on its machine and its bulletin, and changes no answer" {
  tab = open_tab("/sites/1")
  decline(tab, splicer, reason: "The line is being sold")
  note = "Declined by Works manager on Mar 1, 2027. Reason: The line is being sold"
  tab.click("Sites")
  expect figures(tab) == "11 6 3 2 4"
  tab.visit("/bulletins/6")
  expect tab.texts(css("tbody tr")).filter(row => row.contains("Declined"))
    == ["Line 2 wrapper Kempten Unknown Open Modify FU-2. {note}"]

  tab.visit("/machines/2")
  expect tab.texts(css("h1")) == ["Line 2 wrapper 1 open Check on site"]
  expect tab.texts(css(".decision span")) == [note]
  tab.click(take_back_splicer)
  expect tab.count(css(".decision")) == 0
  expect tab.texts(css(".timeline li")) == [
    "Mar 1, 2027 The decision on SB-2609 was taken back.",
    "Mar 1, 2027 Works manager declined SB-2609. Reason: The line is being sold",
  ]

  tab.click("Undo")
  expect tab.texts(css(".decision span")) == [note] and tab.count(css(".timeline li")) == 1
}

test "a decision is refused without who decided, or with its days out of order" {
  set_time_limit(120s)
  (field, text, problem) = each<(Str, Str, List<Text>)>(
    ("Who decided", "", []),
    ("Who decided", "  ", ["Say who decided."]),
    ("Day decided", "2027-03-02", []),
    ("Until", "2027-03-01", ["It has to be put off until later than the day decided."]),
  )

  tab = open_tab("/sites/1")
  begin_decision(tab, splicer, until: "2027-04-01")
  tab.type(field, text)
  tab.click("Record decision")

  // The browser stops the form itself where there's no message.
  expect tab.is_visible("Record decision") and tab.texts(css("form .alert")) == problem
  expect saved_text(tab) is none
}

test "a swap that's for safety can't be declined, and can be put off for 90 days" {
  tab = open_tab("/sites/1")
  decline(tab, line_1_swap)
  expect tab.texts(css("form .alert")) == ["SB-2304 is for safety, so it can't be declined."]
  tab.click("Cancel")
  put_off(tab, line_1_swap, "2027-05-31")
  expect tab.has_text(css("form .alert"), "can be put off for at most 90 days")
  tab.type("Until", "2027-05-30")
  tab.click("Record decision")

  tab.visit("/machines/1")
  note = "Put off until May 30, 2027 by Works manager on Mar 1, 2027."
  expect tab.texts(css(".decision span")) == [note, note]
  tab.click("Take back the decision on SB-2411 for Line 1 wrapper")
  expect tab.count(css(".decision")) == 0
}

test "a decision outlasts a reload and a backup, until it's taken back" {
  set_time_limit(120s)
  tab = open_tab("/sites/1")
  decline(tab, splicer)
  tab.reload()
  expect figures(tab) == "3 3 1 1 7"

  backup = download_backup(tab)
  for button in ["Backup", "Load the sample", "Replace"] { tab.click(button) }
  expect figures(tab) == "4 3 0 1 8"
  restore(tab, backup)
  expect figures(tab) == "3 3 1 1 7"
  tab.click("Take back the decision on SB-2609 for Line 2 wrapper")
  expect figures(tab) == "4 3 0 1 8"
}

test "decisions outlast the reading of a nameplate, unless it closes their bulletin" {
  set_time_limit(120s)
  tab = open_tab("/sites/1")
  decline(tab, splicer)
  put_off(tab, "SB-2304 on Line 2 wrapper", "2027-04-01")
  expect figures(tab) == "3 1 2 1 5"
  expect kits(tab) == ["K-4501 2 0 0", "K-4510 1 0 0", "K-4520 0 0 1", "K-7100 1 0 0"]

  tab.click("Enter serial number of Line 2 wrapper")
  save_serial(tab, "1300")
  expect tab.has_text(css(".stop:has(.left-out) .machine"), "2 open")
    and figures(tab) == "3 1 2 0 5"

  tab.click("Line 2 wrapper")
  for serial in ["1600", "1300"] {
    tab.click("Edit machine")
    save_serial(tab, serial)
  }

  tab.click("Kempten")
  expect tab.texts(css(".stop:has(.left-out) h4"))
    == ["Swap SJ-40 for SJ-45 Due", "Modify SJ-45 Follow-up", "Modify FU-2 Left out"]
}

fn with_biscuit_declined() -> BrowserTab {
  tab = open_tab("/sites/3")
  decline(tab, "SB-2609 on Biscuit wrapper")
  expect splicer_at(tab, 3) == ["Modify FU-2 Left out"]
  tab
}

fn splicer_at(tab: BrowserTab, site: Int) -> List<Text> {
  tab.visit("/sites/{site}")
  tab.texts(css(".stop h4")).filter(it => it.contains("FU-2"))
}

fn fit_splicer(tab: BrowserTab, machine: Int, from: Str) {
  tab.visit("/machines/{machine}")
  tab.click("Swap Film unwind")
  pick_used(tab, from, "M-0062 · FU-2 · {from}")
  tab.click("Record swap")
}

test "a decision doesn't travel with its module, or wait for it to come back" {
  set_time_limit(120s)
  tab = with_biscuit_declined()
  fit_splicer(tab, 10, "Biscuit wrapper at Lübeck")
  expect splicer_at(tab, 4) == ["Modify FU-2 Due"] and kits(tab) == ["K-2200 1 0 0"]
  fit_splicer(tab, 7, "Toffee wrapper at Breda")
  expect splicer_at(tab, 3) == ["Modify FU-2 Due"]
}

test "a decision ends when its machine or its site passes to another customer" {
  set_time_limit(120s)
  (screen, button, field, choice, site) = each(
    ("/machines/7", "Edit machine", "Site", "Breda", 4),
    ("/sites/3", "Edit site", "Customer", "Van Doorn Zoetwaren", 3),
  )

  tab = with_biscuit_declined()
  revise(tab, screen, button, field, choice)
  expect splicer_at(tab, site) == ["Modify FU-2 Due"]
}

test "a decision outlasts new instructions, and ends for good with a higher urgency" {
  set_time_limit(120s)
  tab = with_biscuit_declined()
  tab.visit("/bulletins/6")
  tab.click("Edit bulletin")
  tab.type("Instructions", "Use the longer brace.")
  tab.click("Save")
  expect splicer_at(tab, 3) == ["Modify FU-2 Left out"]

  for urgency in ["Mandatory", "Recommended"] {
    revise(tab, "/bulletins/6", "Edit bulletin", "Urgency", urgency)
    expect splicer_at(tab, 3) == ["Modify FU-2 Due"]
  }
}

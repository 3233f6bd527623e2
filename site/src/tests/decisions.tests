import test_tabs { css, open_tab }
import ./steps { begin_decision, decline, figures, put_off, saved_text }

with test_tabs

const splicer = "SB-2609 on Line 2 wrapper"
const line_1_swap = "SB-2304 on Line 1 wrapper"
const take_back_splicer = "Take back the decision on SB-2609 for Line 2 wrapper"

test "a decision shows on its machine and its bulletin, and changes no answer" {
  tab = open_tab("/sites/1")
  decline(tab, splicer, reason: "The line is being sold")
  note = "Declined by Works manager on Mar 1, 2027. Reason: The line is being sold"
  tab.click("Sites")
  expect figures(tab) == "11 6 3 2 4"
  tab.visit("/bulletins/6")
  expect tab.texts(css("tbody tr")).filter(row => row.contains("Declined"))
    == ["Line 2 wrapper Kempten Unknown Open Modify FU-2. {note}"]

  tab.visit("/machines/2")
  expect tab.texts(css("h1")) == ["Line 2 wrapper 1 open Check on site"]
  expect tab.texts(css(".decision span")) == [note]
  tab.click(take_back_splicer)
  expect tab.count(css(".decision")) == 0
  expect tab.texts(css(".timeline li")) == [
    "Mar 1, 2027 The decision on SB-2609 was taken back.",
    "Mar 1, 2027 Works manager declined SB-2609. Reason: The line is being sold",
  ]

  tab.click("Undo")
  expect tab.texts(css(".decision span")) == [note] and tab.count(css(".timeline li")) == 1
}

test "a decision is refused without who decided, or with its days out of order" {
  set_time_limit(120s)
  (field, text, problem) = each<(Str, Str, List<Text>)>(
    ("Who decided", "", []),
    ("Who decided", "  ", ["Say who decided."]),
    ("Day decided", "2027-03-02", []),
    ("Until", "2027-03-01", ["It has to be put off until later than the day decided."]),
  )

  tab = open_tab("/sites/1")
  begin_decision(tab, splicer, until: "2027-04-01")
  tab.type(field, text)
  tab.click("Record decision")

  // The browser stops the form itself where there's no message.
  expect tab.is_visible("Record decision") and tab.texts(css("form .alert")) == problem
  expect saved_text(tab) is none
}

test "a swap that's for safety can't be declined, and can be put off for 90 days" {
  tab = open_tab("/sites/1")
  decline(tab, line_1_swap)
  expect tab.texts(css("form .alert")) == ["SB-2304 is for safety, so it can't be declined."]
  tab.click("Cancel")
  put_off(tab, line_1_swap, "2027-05-31")
  expect tab.has_text(css("form .alert"), "can be put off for at most 90 days")
  tab.type("Until", "2027-05-30")
  tab.click("Record decision")

  tab.visit("/machines/1")
  note = "Put off until May 30, 2027 by Works manager on Mar 1, 2027."
  expect tab.texts(css(".decision span")) == [note, note]
  tab.click("Take back the decision on SB-2411 for Line 1 wrapper")
  expect tab.count(css(".decision")) == 0
}

// What a trip packs once the customer has decided against some of its work.
import test_tabs { css, open_tab, role, wait }
import ./steps { decline, figures, kits, put_off, record_modification, revise }

with test_tabs

const splicer = "SB-2609 on Line 2 wrapper"

test "a declined job is listed apart, and its kit and screws stay at home" {
  tab = open_tab("/sites/1")
  decline(tab, splicer)
  expect figures(tab) == "3 3 1 1 7"
  expect kits(tab) == ["K-4501 2 1 0", "K-4510 1 0 0", "K-4520 0 0 2", "K-7100 1 0 0"]
  expect tab.texts(css("#parts tbody tr"))[0] == "100-0620 Cap screw M6 × 20 20 8 0 28"
  expect tab.texts(css(".left-out h4, .left-out .decision span"))
    == ["Modify FU-2 Left out", "Declined by Works manager on Mar 1, 2027."]
  expect tab.texts(css(".stop .badges"))[2] == "1 open Check on site"

  for button in ["Download kits", "Download parts"] { tab.click(button) }
  files = tab.downloads().map(file => file.text().replace("\"", ""))
  expect files[0].lines()[1..].map(row => row.first_bytes(6))
    == ["K-4501", "K-4510", "K-4520", "K-7100"]
  expect files[1].lines()[1] == "100-0620;Cap screw M6 × 20;20;8;0;28"

  tab.click("Undo")
  expect figures(tab) == "4 3 0 1 8"
}

test "a job that's put off is left out of a trip before its day, and is back on that day" {
  set_time_limit(120s)
  tab = open_tab("/sites/1")
  expect tab.value("Date of the trip") == "2027-03-01"
  put_off(tab, "SB-2304 on Line 1 wrapper", "2027-05-30")
  without: List<Text> = ["K-2200 1 0 0", "K-4501 1 1 0", "K-4520 0 0 1", "K-7100 1 0 0"]
  expect figures(tab) == "3 2 1 1 5" and kits(tab) == without
  tab.type("Date of the trip", "2027-05-29")
  expect figures(tab) == "3 2 1 1 5" and kits(tab) == without
  tab.type("Date of the trip", "2027-05-30")
  expect figures(tab) == "4 3 0 1 8"

  tab.click("Line 1 wrapper")
  tab.back()
  tab.reload()
  expect figures(tab) == "4 3 0 1 8" and tab.value("Date of the trip") == "2027-05-30"
  expect tab.texts(css(".day")) == ["Sunday, May 30, 2027"]
}

test "a trip is never for a day that has passed" {
  tab = open_tab("/sites/1?day=2027-02-01")
  expect tab.texts(css(".day")) == ["Monday, March 1, 2027"]
  tab.type("Date of the trip", each("2027-02-28", ""))
  expect tab.texts(css(".day")) == ["Monday, March 1, 2027"]
  expect tab.is_visible("This trip is for today, unless you pick a later day.")
}

test "a trip that's left open overnight takes in the work that was put off until the morning" {
  set_time_limit(120s)
  tab = open_tab("/sites/1")
  put_off(tab, splicer, "2027-03-02")
  expect figures(tab) == "3 3 1 1 7"
  wait(16h)
  expect figures(tab) == "4 3 0 1 8" and tab.texts(css(".day")) == ["Tuesday, March 2, 2027"]
}

test "a job that's left out can still be recorded, or decided again" {
  tab = open_tab("/sites/1")
  decline(tab, splicer)
  put_off(tab, splicer, "2027-04-01")
  expect tab.texts(css(".decision span"))
    == ["Put off until Apr 1, 2027 by Works manager on Mar 1, 2027."]
  record_modification(tab, splicer)
  expect figures(tab) == "3 3 0 1 7"
}

test "a declined swap comes back, with its kits, if another bulletin calls for it" {
  set_time_limit(120s)
  tab = open_tab("/sites/3")
  expect figures(tab) == "4 1 0 1 6"
  decline(tab, "SB-2411 on Muesli bagger")
  expect figures(tab) == "3 0 1 1 3"
  expect kits(tab) == ["K-2200 1 0 0", "K-4520 1 0 0", "K-7100 1 0 0"]

  revise(tab, "/bulletins/1", "Edit bulletin", "Serial numbers", "1000-2199")
  tab.visit("/sites/3")
  expect figures(tab) == "4 1 0 1 6"
  expect kits(tab)
    == ["K-2200 1 0 0", "K-4501 1 0 0", "K-4510 1 0 0", "K-4520 1 0 1", "K-7100 1 0 0"]
  tab.click("Muesli bagger")
  expect tab.texts(css(".judgments li:has(.decision) .code")) == ["SB-2411"]
  expect tab.texts(css(".decision span")) == ["Declined by Works manager on Mar 1, 2027."]
}

test "declining a swap brings in the follow-up that it would have ruled out" {
  set_time_limit(120s)
  tab = open_tab("/bulletins/5")
  for button in ["Edit bulletin", "Remove: TF 700"] { tab.click(button) }
  tab.type("Models", "VB")
  tab.click(role(:option, "VB 500"))
  tab.type("Serial numbers", "2000-2199")
  tab.click("Save")
  tab.visit("/sites/3")
  expect figures(tab) == "5 1 0 1 7"
  expect kits(tab)[3..] == ["K-4520 1 0 0", "K-7100 1 0 0", "K-9070 1 1 0"]

  decline(tab, "SB-2601 on Muesli bagger")
  expect figures(tab) == "4 2 1 1 7"
  expect kits(tab)[3..] == ["K-4520 1 0 1", "K-7100 1 0 0", "K-9070 0 1 0"]
  expect tab.texts(css(".stop:has(.left-out) .need-follow_up .code")) == ["SB-2502"]
}

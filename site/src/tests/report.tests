// The visit report.
import test_tabs { BrowserTab, css, open_tab }
import ./steps { decline, record_swap }

with test_tabs

// What the report says about each machine, line by line.
fn lines(tab: BrowserTab) -> List<Text> { tab.texts(css(".reported :is(hgroup, .answer, li)")) }

test "a report gives each machine's entries for today, its answer and what's outstanding" {
  set_time_limit(120s)
  tab = open_tab("/sites/1")
  record_swap(tab, "SB-2304 on Line 1 wrapper")
  decline(tab, "SB-2609 on Line 2 wrapper", reason: "The line is being sold")
  tab.click("Visit report")
  tab.set_printing(true)
  expect tab.texts(css("header hgroup > *")) == [
    "Visit report for Kempten",
    "Alpenhof Molkerei · Illerau 12, 87437 Kempten",
    "March 1, 2027",
  ]

  expect lines(tab) == [
    "Line 1 wrapper FW 320 · no. 1240",
    "Mar 1, 2027 Fitted SJ-45 (M-0113) to Line 1 wrapper at Kempten. SJ-40 (M-0004) went to the store. Closes SB-2304 Closes SB-2411 Opens SB-2502",
    "Today, Mar 1, 2027: 2 open",
    "Open SB-2507 Hood opens before the knife has stopped Safety",
    "Open SB-2502 Long-dwell jaws need a thermal cut-out Mandatory",
    "Line 2 wrapper FW 320 · serial unknown",
    "Mar 1, 2027 Works manager declined SB-2609. Reason: The line is being sold",
    "Today, Mar 1, 2027: 1 open Check on site",
    "Check on site SB-2304 Rotary jaw heaters can overheat Safety",
    "Open SB-2609 Splicer's dancer arm can crack Recommended Declined by Works manager on Mar 1, 2027. Reason: The line is being sold",
    "Powder bagger VB 500 · no. 1410",
    "Today, Mar 1, 2027: 1 open",
    "Open SB-2304 Rotary jaw heaters can overheat Safety",
  ]

  expect tab.texts(css(".idle p")) == ["Cheese packer (TF 700 · no. 3105)."]
  expect tab.texts(css(".signatures p"))
    == ["Engineer: name, date and signature", "Customer: name, date and signature"]
}

test "a report has the entries of its span, both ends included" {
  tab = open_tab("/sites/2/report")
  expect tab.count(css(".entries li")) == 0
  tab.type("First day", "2025-01-01")
  tab.type("Last day", "2025-06-03")
  expect tab.texts(css(".day")) == ["January 1, 2025 to June 3, 2025"]
  expect tab.texts(css(".entries li"))
    == ["Jun 3, 2025 Modified SJ-45 (M-0111) as SB-2502 prescribes. Closes SB-2502"]

  tab.type("First day", "2024-11-12")
  expect tab.texts(css(".entries .muted")) == ["Nov 12, 2024", "Jun 3, 2025"]
}

test "a span that ends before it begins, or has no end, is refused" {
  tab = open_tab("/sites/2/report")
  expect tab.is_enabled("Print") and tab.count(css(".reported, .idle, .signatures")) == 3
  tab.type("Last day", each("2027-02-28", ""))
  expect tab.has_text(css("main .alert"), "The last can't be before the first.")
  expect tab.is_disabled("Print") and tab.count(css(".reported, .idle, .signatures")) == 0
}

// A trip in its print styles, at the width of a sheet of A4.
import test_tabs { BrowserTab, css, open_tab }
import ../rules/catalog { KitLine }
import ../rules/fixtures { part_for }
import ../rules/ids { KitId }
import ../rules/register { Register }
import ../sample/sample { sample_register }
import ./steps { open_with, put_off }

with test_tabs

fn print(tab: BrowserTab) {
  tab.resize(718, 1000)
  tab.set_printing(true)
}

test "a printed trip gives its date, the instructions and the serial ranges to check" {
  set_time_limit(120s)
  tab = open_tab("/sites/1")
  is_left_out = each(false, true)
  if is_left_out { put_off(tab, "SB-2304 on Line 2 wrapper", "2027-04-01") }
  tab.type("Date of the trip", "2027-03-08")
  print(tab)
  expect tab.is_visible("Monday, March 8, 2027") and not tab.is_visible("Date of the trip")

  swap = if is_left_out { ".left-out" } else { ".job.need-if_confirmed" }
  expect tab.texts(css("{swap} .print-only")) == [
    "Worn slip rings can leave a heater on after a stop. Replace the whole jaw assembly.",
    "Only if the nameplate reads 1000–1499.",
  ]

  // The follow-up hangs on the nameplate too.
  expect tab.is_visible("Only if the nameplate reads 1000–2499.") != is_left_out
  expect tab.count(css(".ranges")) == 2 - Int(is_left_out)
  expect tab.texts(css(".instructions")).size == tab.count(css(".stop .bulletin-line"))
}

test "on paper, each number column's heading ends where its figures do" {
  tab = open_tab("/sites/1")
  print(tab)
  for list in ["#kits", "#parts"] {
    for column in 3..=6 {
      heading = tab.bounding_box(css("{list} th:nth-child({column}) span"))
      figure = tab.bounding_boxes(css("{list} td:nth-child({column}) > *"))[0]
      expect ((heading.x + heading.width) - (figure.x + figure.width)).abs() < 1.0
    }
  }
}

test "a long parts list is printed in full" {
  set_time_limit(120s)
  var register = Register { ..sample_register(), next_id: 1000 }
  for id in 100..400 {
    part = part_for(id)
    register.parts[part.id] = part
    register.kits[KitId(1)].lines.push(KitLine { part: part.id, quantity: 1 })
  }

  tab = open_with(register, "/sites/1")
  print(tab)
  expect tab.texts(css("#parts td.code")).size == 308
}

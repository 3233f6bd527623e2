// Entering, correcting and erasing a machine's serial number.
import test_tabs { css, open_tab }
import ./steps { figures, save_serial }

with test_tabs

test "the nameplate decides whether the unsure work is due" {
  (serial, toast, expected) = each(
    ("1499", "Serial number recorded. Opens SB-2304.", "5 2 0 0 8"),
    ("1500", "Serial number recorded. Closes SB-2304.", "4 1 0 0 6"),
  )

  tab = open_tab("/sites/1")
  tab.click("Enter serial number of Line 2 wrapper")
  save_serial(tab, serial)
  expect tab.is_visible(toast)
  expect figures(tab) == expected
}

test "a serial number that's mistyped, or is another machine's, isn't saved" {
  tab = open_tab("/machines/10")
  tab.click("Edit machine")
  save_serial(tab, each("16x0", "-5", "1240"))
  expect tab.is_visible("Edit Toffee wrapper")
  tab.click("Cancel")
  expect tab.has_text(css("hgroup"), "no. 1620") and tab.is_disabled("Undo")
}

test "a clear machine stops being clear when its serial number is erased" {
  tab = open_tab("/machines/10")
  tab.click("Edit machine")
  save_serial(tab, "")
  expect tab.texts(css("h1")) == ["Toffee wrapper Check on site"]
  expect tab.texts(css(".timeline li > span"))
    == ["Recorded the serial number as unknown.", "Check on site: SB-2304"]
}

test "a machine with an unknown serial number isn't cleared, though no bulletin matches its modules" {
  expect open_tab("/machines/9").texts(css("h1")) == ["Rusk bagger Check on site"]
}

// The example in README.md, step by step.
import test_tabs { css, open_tab }
import ./steps { decline, figures, pick_used, save_serial }

with test_tabs

test "planning a trip as README.md shows gives its figures" {
  set_time_limit(120s)
  tab = open_tab("/")
  tab.click("Plan a trip to Kempten")
  expect figures(tab) == "4 3 0 1 8"
  expect tab.texts(css("#parts tbody tr"))[0] == "100-0620 Cap screw M6 × 20 24 8 0 32"

  tab.click("Record SB-2304 on Line 1 wrapper")
  expect tab.texts(css(".preview .badge")) == ["Closes SB-2304", "Closes SB-2411", "Opens SB-2502"]
  tab.click("Record swap")
  expect figures(tab) == "4 2 0 1 6"

  for button in ["Undo", "Record SB-2304 on Line 1 wrapper"] { tab.click(button) }
  pick_used(tab, "Butter", "M-0111 · SJ-45 with SB-2502 · Butter wrapper at Wangen")
  expect tab.texts(css(".preview > div"))[0]
    == "Line 1 wrapper at Kempten Closes SB-2304 Closes SB-2411"
  tab.click("Record swap")
  expect figures(tab) == "3 2 0 1 5"

  tab.click("Enter serial number of Line 2 wrapper")
  save_serial(tab, "1250")
  expect figures(tab) == "4 1 0 0 5"

  decline(tab, "SB-2609 on Line 2 wrapper")
  expect figures(tab) == "3 1 1 0 4"
  expect tab.texts(css(".left-out h4")) == ["Modify FU-2 Left out"]

  tab.click("Visit report")
  expect tab.count(css(".entries li")) == 3
}

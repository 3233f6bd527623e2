// The first screen, the search and addresses. The other page tests are in tests/.
import test_tabs { css, open_tab }
import ./tests/steps { figures, record_swap }

with test_tabs

test "the first screen shows how each of the sample's machines stands" {
  tab = open_tab("/")
  expect figures(tab) == "11 6 3 2 4"
  expect tab.texts(css(".site h2")) == ["Kempten", "Wangen", "Lübeck", "Breda"]
  expect tab.texts(css(".site:first-child .machine")) == [
    "Cheese packer TF 700 · no. 3105 Clear",
    "Line 1 wrapper FW 320 · no. 1240 3 open",
    "Line 2 wrapper FW 320 · serial unknown 1 open Check on site",
    "Powder bagger VB 500 · no. 1410 1 open",
  ]
}

test "the search finds a machine by its serial number, and the keys undo and redo" {
  tab = open_tab("/")
  tab.press("ctrl+k")
  tab.type(css("dialog input"), "3022")
  tab.press("enter")
  record_swap(tab, "SB-2601 on Slice packer")
  tab.press("ctrl+z")
  expect tab.texts(css("h1")) == ["Slice packer 1 open"]
  tab.press("ctrl+shift+z")
  expect tab.texts(css("h1")) == ["Slice packer Clear"]
}

test "an address for a record that isn't there says so, and leads back to the sites" {
  (address, what) = each(
    ("/machines/99", "machine"),
    ("/sites/99", "site"),
    ("/sites/99/report", "site"),
    ("/bulletins/99", "bulletin"),
  )

  tab = open_tab(address)
  expect tab.is_visible("That {what} isn't in the register")
  tab.click("Go to the sites")
  expect tab.address() == "/"
}

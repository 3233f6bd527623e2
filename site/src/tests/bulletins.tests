import test_tabs { BrowserTab, css, open_tab, role }
import ./steps { figures, saved_text }

with test_tabs

// The figures are the machines that are open, to be checked and done.
test "the list counts each bulletin's machines" {
  expect open_tab("/bulletins").texts(css("tbody tr")) == [
    "SB-2304 Rotary jaw heaters can overheat Swap SJ-40 for SJ-45 Safety 2 1 1",
    "SB-2411 Weak seals at servo speeds Swap SJ-40 for SJ-45 Recommended 2 0 0",
    "SB-2502 Long-dwell jaws need a thermal cut-out Modify SJ-45 Mandatory 1 0 1",
    "SB-2507 Hood opens before the knife has stopped Modify GD-1 Safety 2 0 0",
    "SB-2601 Keypad control loses its recipes Swap PC-5 for PC-7 Mandatory 1 0 1",
    "SB-2609 Splicer's dancer arm can crack Modify FU-2 Recommended 2 0 0",
  ]
}

test "a bulletin's screen gives its conditions, and lists the open machines first" {
  tab = open_tab("/bulletins")
  tab.click("SB-2502")
  expect tab.texts(css(".facts dd"))
    == ["Mandatory", "Modify SJ-45", "All", "1000–2499", "PC-7", "K-4520"]
  expect tab.texts(css("tbody tr"))[..2] == [
    "Biscuit wrapper Lübeck 1760 Open Modify SJ-45.",
    "Butter wrapper Wangen 1388 Done M-0111 was modified on Jun 3, 2025.",
  ]
}

test "the ruler's shading covers just the pins that are in range" {
  tab = open_tab("/bulletins/1")
  pins = tab.texts(css(".pin a"))
  expect pins == ["1240", "1388", "1410", "1620", "1760", "2140", "2610"]
  expect tab.texts(css(".pin .danger")) == ["1240", "1410"]
  expect tab.has_text(css("figcaption"), "Not shown: 2 whose")

  band = tab.bounding_box(css(".range"))
  shaded =
    pins.filter(pin => band.x <= tab.bounding_box(css(".pin", text: pin)).x <= band.x + band.width)
  expect shaded == ["1240", "1388", "1410"]
}

test "a new bulletin opens on the machines that match, and shares their swap's kit" {
  tab = open_tab("/bulletins")
  tab.click("Add bulletin")
  tab.type(role(:field, "Number"), "SB-2701")
  tab.type(role(:field, "Title"), "Jaws crack")
  tab.type("Module to work on", "SJ-40 Rotary jaws")
  tab.type("What to do", "Swap it for SJ-45")
  tab.type("Serial numbers", "1700-1200")
  tab.click("Save")
  expect tab.is_visible("The serial numbers can't be read.")

  tab.type("Serial numbers", "1200-1700")
  expect tab.is_visible("This would be open on 3 machines, with 1 more to check on site.")
  tab.type("Not with any of", "touch")
  tab.click("PC-7 Touch control")
  expect tab.is_visible("This would be open on 2 machines, with 1 more to check on site.")
  tab.type("Kits", "4501")
  tab.click("K-4501 Long-dwell jaw conversion")
  tab.click("Save")

  tab.visit("/sites/1")
  expect tab.is_visible("Takes K-4501 + K-4510, counted once for 3 bulletins.")
  expect tab.texts(css("#kits tbody tr"))[1] == "K-4501 Long-dwell jaw conversion 2 1 0 3"
}

test "saving a bulletin untouched keeps every condition" {
  tab = open_tab("/bulletins/{each(1..=5)}")
  before = tab.texts(css("hgroup, .facts"))
  tab.click("Edit bulletin")
  tab.click("Save")
  expect tab.is_visible("Saved the bulletin.") and tab.texts(css("hgroup, .facts")) == before
}

test "choosing another module forgets the replacement for the last one" {
  tab = open_tab("/bulletins/1")
  tab.click("Edit bulletin")
  tab.type("Module to work on", "DR-1 Line shaft")
  expect tab.value("What to do") == ""
  tab.type("What to do", "Modify it")
  tab.click("Save")
  expect tab.texts(css(".facts dd"))[1] == "Modify DR-1"
}

test "a bulletin that's revised to a swap isn't said to be done by its old modification" {
  tab = open_tab("/bulletins/3")
  tab.click("Edit bulletin")
  tab.type("Module to work on", "IF-10 Lug chain")
  tab.type("What to do", "Swap it for IF-20")
  tab.click("Save")
  expect tab.texts(css("tbody tr", showing: "Butter wrapper"))
    == ["Butter wrapper Wangen 1388 Done The replacement is fitted."]
}

test "a withdrawn bulletin leaves its machines clear" {
  tab = open_tab("/bulletins/5")
  tab.click("Edit bulletin")
  tab.click("Withdrawn by the factory")
  tab.click("Save")
  tab.click("Slice packer")
  expect tab.texts(css("h1")) == ["Slice packer Clear"]
}

test "a withdrawn bulletin stays so when it's edited, and stays on the module that had it done" {
  tab = open_tab("/bulletins/3")
  tab.click("Edit bulletin")
  tab.click("Withdrawn by the factory")
  tab.click("Save")
  tab.click("Edit bulletin")
  tab.click("Save")
  expect tab.is_visible("The factory has withdrawn this bulletin, so it applies to no machine.")
  tab.visit("/modules/111")
  expect tab.texts(css(".list .code, .list .badge")) == ["SB-2502", "Done Jun 3, 2025"]
}

test "a kit that's typed but not picked stops the form" {
  tab = open_tab("/bulletins/6")
  tab.click("Edit bulletin")
  tab.type("Kits", "K-7100")
  tab.click("Save")
  expect tab.is_visible("Edit SB-2609") and tab.value("Kits") == "K-7100"
}

test "a range with no end is shaded past the last machine" {
  tab = open_tab("/bulletins/5")
  band = tab.bounding_box(css(".range"))
  expect band.x < tab.bounding_box(css(".pin", text: "3105")).x < band.x + band.width
}

test "Save is in view on a laptop's screen, and so is the reason if it's refused" {
  tab = open_tab("/bulletins/1")
  tab.resize(1280, 800)
  tab.click("Edit bulletin")
  expect is_in_view(tab, "Save")
  tab.type(css("dialog input:focus"), "SB-2411")
  tab.press("enter")
  expect is_in_view(tab, "Save") and is_in_view(tab, css("form .alert.danger"))
}

fn is_in_view(tab: BrowserTab, target: Str) -> Bool {
  (box, frame) = (tab.bounding_box(target), tab.bounding_box(css("dialog.editor")))
  frame.y <= box.y and box.y + box.height <= min(frame.y + frame.height, 800.0)
}

test "a swap whose module is changed, and changed back, has to be chosen again" {
  tab = open_tab("/bulletins/1")
  tab.click("Edit bulletin")
  for it in ["SJ-45 Long-dwell jaws", "SJ-40 Rotary jaws"] { tab.type("Module to work on", it) }
  tab.click("Save")
  expect saved_text(tab) is none
  expect tab.value("What to do") == ""

  tab.type("What to do", "Swap it for SJ-45")
  tab.click("Save")
  expect tab.is_visible("Saved the bulletin.")
  tab.visit("/sites/1")
  expect tab.texts(css(".stop h3, .job h4"))[4..6] == ["Powder bagger", "Swap SJ-40 for SJ-45 Due"]
  expect figures(tab) == "4 3 0 1 8"
}

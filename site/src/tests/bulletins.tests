// The list of bulletins, and one bulletin's screen.
import test_tabs { css, open_tab }

with test_tabs

// The figures are the machines that are open, to be checked and done.
test "the list counts each bulletin's machines" {
  expect open_tab("/bulletins").texts(css("tbody tr")) == [
    "SB-2304 Rotary jaw heaters can overheat Swap SJ-40 for SJ-45 Safety 2 1 1",
    "SB-2411 Weak seals at servo speeds Swap SJ-40 for SJ-45 Recommended 2 0 0",
    "SB-2502 Long-dwell jaws need a thermal cut-out Modify SJ-45 Mandatory 1 0 1",
    "SB-2507 Hood opens before the knife has stopped Modify GD-1 Safety 2 0 0",
    "SB-2601 Keypad control loses its recipes Swap PC-5 for PC-7 Mandatory 1 0 1",
    "SB-2609 Splicer's dancer arm can crack Modify FU-2 Recommended 2 0 0",
  ]
}

test "a bulletin's screen gives its conditions, and lists the open machines first" {
  tab = open_tab("/bulletins")
  tab.click("SB-2502")
  expect tab.texts(css(".facts dd"))
    == ["Mandatory", "Modify SJ-45", "All", "1000–2499", "PC-7", "K-4520"]
  expect tab.texts(css("tbody tr"))[..2] == [
    "Biscuit wrapper Lübeck 1760 Open Modify SJ-45.",
    "Butter wrapper Wangen 1388 Done M-0111 was modified on Jun 3, 2025.",
  ]
}

test "the ruler's shading covers just the pins that are in range" {
  tab = open_tab("/bulletins/1")
  pins = tab.texts(css(".pin a"))
  expect pins == ["1240", "1388", "1410", "1620", "1760", "2140", "2610"]
  expect tab.texts(css(".pin .danger")) == ["1240", "1410"]
  expect tab.has_text(css("figcaption"), "Not shown: 2 whose")

  band = tab.bounding_box(css(".range"))
  shaded =
    pins.filter(pin => band.x <= tab.bounding_box(css(".pin", text: pin)).x <= band.x + band.width)
  expect shaded == ["1240", "1388", "1410"]
}

test "a bulletin that's revised to a swap isn't said to be done by its old modification" {
  tab = open_tab("/bulletins/3")
  tab.click("Edit bulletin")
  tab.type("Module to work on", "IF-10 Lug chain")
  tab.type("What to do", "Swap it for IF-20")
  tab.click("Save")
  expect tab.texts(css("tbody tr", showing: "Butter wrapper"))
    == ["Butter wrapper Wangen 1388 Done The replacement is fitted."]
}

test "a withdrawn bulletin leaves its machines clear" {
  tab = open_tab("/bulletins/5")
  tab.click("Edit bulletin")
  tab.click("Withdrawn by the factory")
  tab.click("Save")
  tab.click("Slice packer")
  expect tab.texts(css("h1")) == ["Slice packer Clear"]
}

test "a withdrawn bulletin stays so when it's edited, and stays on the module that had it done" {
  tab = open_tab("/bulletins/3")
  tab.click("Edit bulletin")
  tab.click("Withdrawn by the factory")
  tab.click("Save")
  tab.click("Edit bulletin")
  tab.click("Save")
  expect tab.is_visible("The factory has withdrawn this bulletin, so it applies to no machine.")
  tab.visit("/modules/111")
  expect tab.texts(css(".list .code, .list .badge")) == ["SB-2502", "Done Jun 3, 2025"]
}

test "a range with no end is shaded past the last machine" {
  tab = open_tab("/bulletins/5")
  band = tab.bounding_box(css(".range"))
  expect band.x < tab.bounding_box(css(".pin", text: "3105")).x < band.x + band.width
}

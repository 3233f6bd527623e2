// Models, module types, parts and kits.
import test_tabs { css, open_tab, role }
import ./steps { revise }

with test_tabs

test "a change to a kit shows in a trip's parts list" {
  tab = open_tab("/catalog")
  tab.click("Parts")
  tab.click("Add part")
  tab.type(role(:field, "Number"), "900-0100")
  tab.type(role(:field, "Name"), "Memory card")
  tab.click("Save")

  tab.click("Kits")
  tab.click("Edit K-9070")
  tab.click("Remove part 2")
  tab.click("Add a line")
  tab.type("Part 3", "900-0100 Memory card")
  tab.type("Quantity of part 3", "0")
  tab.click("Save")
  tab.type("Quantity of part 3", "2")
  tab.click("Save")
  expect tab.is_visible("1 × Touch panel PC-7 · 6 × Cap screw M6 × 20 · 2 × Memory card")

  tab.visit("/sites/2")
  expect tab.texts(css("#parts tbody tr")) == [
    "100-0620 Cap screw M6 × 20 6 0 0 6",
    "900-0007 Touch panel PC-7 1 0 0 1",
    "900-0100 Memory card 2 0 0 2",
  ]
}

test "a new module type is offered at its own station" {
  tab = open_tab("/catalog?shelf=types")
  tab.click("Add module type")
  tab.type("Code", "CD-9")
  tab.type(role(:field, "Name"), "Laser")
  tab.type(css("dialog select"), "Coding")
  tab.click("Save")
  tab.visit("/machines/1")
  tab.click("Coding: CD-4, nothing due")
  expect tab.texts(css("fieldset label"))[..2] == ["New CD-4 Thermal printer", "New CD-9 Laser"]
}

test "a module type that's in use can't move to another station" {
  tab = open_tab("/")
  revise(tab, "/catalog?shelf=types", "Edit SJ-40", "Station", "Guard")
  expect tab.is_visible("SJ-40 is in use, so its station can't be changed.")
}

test "a model can be renamed, but not to another's code" {
  tab = open_tab("/catalog?shelf=models")
  tab.click("Edit FW 320")
  tab.type("Code", "vb 500")
  tab.click("Save")
  expect tab.is_visible("The register already has a model with that code.")
  tab.type("Code", "FW 321")
  tab.click("Save")
  tab.visit("/machines/1")
  expect tab.has_text(css("hgroup"), "FW 321 · no. 1240")
}

test "nothing in the catalog can be deleted while it's used" {
  (shelf, name, user) = each(
    ("kits", "K-2200", "SB-2609"),
    ("parts", "900-0007", "K-9070"),
    ("types", "IF-20", "M-0041"),
    ("models", "TF 700", "Cheese packer"),
  )

  tab = open_tab("/catalog?shelf={shelf}")
  tab.click("Edit {name}")
  tab.click("Delete")
  tab.click("Yes, delete")
  expect tab.is_visible("It can't be deleted while {user} refers to it.")
}

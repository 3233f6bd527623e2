// Adding and editing a bulletin.
import json
import test_tabs { BrowserTab, css, open_tab, role }
import ../rules/ids { BulletinId }
import ../rules/register { Register }
import ../sample/factory { SampleType }
import ./steps { figures, saved_text }

with test_tabs

test "a new bulletin opens on the machines that match, and shares their swap's kit" {
  tab = open_tab("/bulletins")
  tab.click("Add bulletin")
  tab.type(role(:field, "Number"), "SB-2701")
  tab.type(role(:field, "Title"), "Jaws crack")
  tab.type("Module to work on", "SJ-40 Rotary jaws")
  tab.type("What to do", "Swap it for SJ-45")
  tab.type("Serial numbers", "1700-1200")
  tab.click("Save")
  expect tab.is_visible("The serial numbers can't be read.")

  tab.type("Serial numbers", "1200-1700")
  expect tab.is_visible("This would be open on 3 machines, with 1 more to check on site.")
  tab.type("Not with any of", "touch")
  tab.click("PC-7 Touch control")
  expect tab.is_visible("This would be open on 2 machines, with 1 more to check on site.")
  tab.type("Kits", "4501")
  tab.click("K-4501 Long-dwell jaw conversion")
  tab.click("Save")

  tab.visit("/sites/1")
  expect tab.is_visible("Takes K-4501 + K-4510, counted once for 3 bulletins.")
  expect tab.texts(css("#kits tbody tr"))[1] == "K-4501 Long-dwell jaw conversion 2 1 0 3"
}

test "saving a bulletin untouched keeps every condition" {
  tab = open_tab("/bulletins/{each(1..=5)}")
  before = tab.texts(css("hgroup, .facts"))
  tab.click("Edit bulletin")
  tab.click("Save")
  expect tab.is_visible("Saved the bulletin.") and tab.texts(css("hgroup, .facts")) == before
}

test "a bulletin can't ask for two modules at one station" {
  tab = open_tab("/bulletins/1")
  tab.click("Edit bulletin")
  tab.type("Only with all of", "SJ-60")
  tab.click(css("[role=option]", text: "SJ-60 Ultrasonic head"))
  tab.click("Save")
  expect tab.is_visible("SJ-60 and SJ-40 share a station, so no machine has both.")
}

test "a kit that's typed but not picked stops the form" {
  tab = open_tab("/bulletins/6")
  tab.click("Edit bulletin")
  tab.type("Kits", "K-7100")
  tab.click("Save")
  expect tab.is_visible("Edit SB-2609") and tab.value("Kits") == "K-7100"
}

test "Save is in view on a laptop's screen, and so is the reason if it's refused" {
  tab = open_tab("/bulletins/1")
  tab.resize(1280, 800)
  tab.click("Edit bulletin")
  expect is_in_view(tab, "Save")
  tab.type(css("dialog input:focus"), "SB-2411")
  tab.press("enter")
  expect is_in_view(tab, "Save") and is_in_view(tab, css("form .alert.danger"))
}

fn is_in_view(tab: BrowserTab, target: Str) -> Bool {
  (box, frame) = (tab.bounding_box(target), tab.bounding_box(css("dialog.editor")))
  frame.y <= box.y and box.y + box.height <= min(frame.y + frame.height, 800.0)
}

test "choosing another module forgets the replacement for the last one" {
  tab = open_tab("/bulletins/1")
  tab.click("Edit bulletin")
  tab.type("Module to work on", "DR-1 Line shaft")
  expect tab.value("What to do") == ""
  tab.type("What to do", "Modify it")
  tab.click("Save")
  expect tab.texts(css(".facts dd"))[1] == "Modify DR-1"
}

test "a swap whose module is changed, and changed back, has to be chosen again" {
  tab = open_tab("/bulletins/1")
  tab.click("Edit bulletin")
  for it in ["SJ-45 Long-dwell jaws", "SJ-40 Rotary jaws"] { tab.type("Module to work on", it) }
  tab.click("Save")
  expect saved_text(tab) is none
  expect tab.value("What to do") == ""

  tab.type("What to do", "Swap it for SJ-45")
  tab.click("Save")
  expect tab.is_visible("Saved the bulletin.")
  tab.visit("/sites/1")
  expect tab.texts(css(".stop h3, .job h4"))[4..6] == ["Powder bagger", "Swap SJ-40 for SJ-45 Due"]
  expect figures(tab) == "4 3 0 1 8"
}

// Whatever is picked, and in whatever order, the form saves only the chosen work.
table Start    | screen: Str    | button: Str     | id: Int | module: SampleType? | work: Str {
  swap         | "/bulletins/1" | "Edit bulletin" | 1       | :sj40               | "Swap it for SJ-45"
  modification | "/bulletins/3" | "Edit bulletin" | 3       | :sj45               | "Modify it"
  new          | "/bulletins"   | "Add bulletin"  | 100     | none                | "Modify it"
}

// The jaws share a station, so a replacement for one may suit the other.
table Pick    | module: SampleType? {
  rotary_jaws | :sj40
  dwell_jaws  | :sj45
  hood        | :gd1
  modify      | none
  swap        | none
}

type Picks = List<Pick> where it.size <= 5

test "a bulletin prescribes just the work that was chosen for its module" (
  start: Start,
  picks: Picks,
) {
  tab = open_tab(start.screen)
  tab.click(start.button)
  for it in ["Number", "Title"] { tab.type(role(:field, it), "New") }

  var module = start.module, work: Text? = start.work
  for pick in picks {
    if pick.module is some(it) {
      if module == it { continue }
      tab.type("Module to work on", "{it.code} {it.title}")
      module = it
      if work != "Modify it" { work = none }
    } else if module is some(it) {
      chosen = if pick == :modify {
        "Modify it"
      } else if it == :gd1 {
        "Swap it for GD-2"
      } else {
        "Swap it for SJ-60"
      }

      tab.type("What to do", chosen)
      work = chosen
    }
  }

  tab.click("Save")
  stored = saved_text(tab)
  expect (stored is not none) == (module is not none and work is not none)
  if stored is some(text) {
    register = json.decode<Register>(text)
    saved = register.bulletins[BulletinId(start.id)]
    expect saved.target == module?.id()
    expect work == match saved.remedy {
      :modify => "Modify it"
      :swap(id) => "Swap it for {register.types[id].code}"
    }
  }
}

// Whatever is picked in a bulletin's form, and in whatever order, it saves only the chosen work.
import json
import test_tabs { open_tab, role }
import ../rules/ids { BulletinId }
import ../rules/register { Register }
import ../sample/factory { SampleType }
import ./steps { saved_text }

with test_tabs

table Start    | screen: Str    | button: Str     | id: Int | module: SampleType? | work: Str {
  swap         | "/bulletins/1" | "Edit bulletin" | 1       | :sj40               | "Swap it for SJ-45"
  modification | "/bulletins/3" | "Edit bulletin" | 3       | :sj45               | "Modify it"
  new          | "/bulletins"   | "Add bulletin"  | 100     | none                | "Modify it"
}

// The jaws share a station, so a replacement for one may suit the other.
table Pick    | module: SampleType? {
  rotary_jaws | :sj40
  dwell_jaws  | :sj45
  hood        | :gd1
  modify      | none
  swap        | none
}

type Picks = List<Pick> where it.size <= 5

test "a bulletin prescribes just the work that was chosen for its module" (
  start: Start,
  picks: Picks,
) {
  tab = open_tab(start.screen)
  tab.click(start.button)
  for it in ["Number", "Title"] { tab.type(role(:field, it), "New") }

  var module = start.module, work: Text? = start.work
  for pick in picks {
    if pick.module is some(it) {
      if module == it { continue }
      tab.type("Module to work on", "{it.code} {it.title}")
      module = it
      if work != "Modify it" { work = none }
    } else if module is some(it) {
      chosen = if pick == :modify {
        "Modify it"
      } else if it == :gd1 {
        "Swap it for GD-2"
      } else {
        "Swap it for SJ-60"
      }

      tab.type("What to do", chosen)
      work = chosen
    }
  }

  tab.click("Save")
  stored = saved_text(tab)
  expect (stored is not none) == (module is not none and work is not none)
  if stored is some(text) {
    register = json.decode<Register>(text)
    saved = register.bulletins[BulletinId(start.id)]
    expect saved.target == module?.id()
    expect work == match saved.remedy {
      :modify => "Modify it"
      :swap(id) => "Swap it for {register.types[id].code}"
    }
  }
}

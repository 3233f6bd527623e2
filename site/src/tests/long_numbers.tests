// An engineer packs by the numbers of parts and kits, so none may be cut off.
import test_tabs { css }
import ../rules/ids { KitId, PartId }
import ../sample/sample { sample_register }
import ./steps { open_with }

with test_tabs

test "two parts whose long numbers differ only at the end can be told apart" {
  set_time_limit(120s)
  var register = sample_register()
  register.parts[PartId(4)].number = "6ES7214-1AG40-0XB0"
  register.parts[PartId(5)].number = "6ES7214-1AG40-0XB1"
  register.kits[KitId(2)].number = "K-4501-LONGDWELL-A2"
  tab = open_with(register, "/sites/1")
  for width in [320, 390, 780, 820, 1000, 1280] {
    tab.resize(width, 3000)
    expect tab.texts(css("td.code")).filter(it => it.size > 8)
      == ["K-4501-LONGDWELL-A2", "6ES7214-1AG40-0XB0", "6ES7214-1AG40-0XB1"]
    expect not tab.overflows_horizontally(css("html, .data-table, td.code"))
  }
}

// Each is a screen, and whatever holds a number on it.
const places = [
  ("/sites/1", "td, .job, .bulletin-line"),
  ("/catalog?shelf=parts", "td:first-child"),
  ("/catalog?shelf=kits", "td:first-child"),
  ("/bulletins", "td:first-child"),
]

test "a number of any length is whole at every width, and the page doesn't run off the side" {
  set_time_limit(120s)
  (screen, holders) = places[each(0..places.size)]
  stem = each("6ES7214-1AG40-0XB", "W".repeat(70))
  var register = sample_register()
  for id, edit it in register.parts { it.number = "{stem}{Int(id)}" }
  for id, edit it in register.kits { it.number = "{stem}{Int(id)}" }
  for id, edit it in register.bulletins { it.number = "{stem}{Int(id)}" }

  tab = open_with(register, screen)
  expect tab.has_text(css(holders), "{stem}2")
  for width in 320..1400 by 46 {
    tab.resize(width, 3000)
    expect not tab.overflows_horizontally(css("html, {holders}"))
  }
}

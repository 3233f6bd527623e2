// An engineer packs by the numbers of parts and kits, so none may be cut off.
import json
import test_tabs { BrowserTab, css, open_tab }
import ../rules/ids { KitId, PartId }
import ../rules/register { Register }
import ../sample/sample { sample_register }

with test_tabs

fn open_trip(register: Register) -> BrowserTab {
  tab = open_tab("/sites/1")
  tab.store(:unsent, "register", json.encode(register))
  tab
}

test "two parts whose long numbers differ only at the end can be told apart" {
  set_time_limit(120s)
  var register = sample_register()
  register.parts[PartId(4)].number = "6ES7214-1AG40-0XB0"
  register.parts[PartId(5)].number = "6ES7214-1AG40-0XB1"
  register.kits[KitId(2)].number = "K-4501-LONGDWELL-A2"
  tab = open_trip(register)
  for width in [320, 390, 780, 820, 1000, 1280] {
    tab.resize(width, 3000)
    expect tab.texts(css("td.code")).filter(it => it.size > 8)
      == ["K-4501-LONGDWELL-A2", "6ES7214-1AG40-0XB0", "6ES7214-1AG40-0XB1"]
    expect not tab.overflows_horizontally(css("html, .data-table, td.code"))
  }
}

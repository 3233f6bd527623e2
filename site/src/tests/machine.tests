import test_tabs { css, open_tab }
import ./steps { record_swap }

with test_tabs

test "a machine's screen says how each bulletin stands, and why" {
  tab = open_tab("/machines/5")
  expect tab.texts(css("h1")) == ["Butter wrapper Clear"]
  expect tab.texts(css(".findings .code")) == ["SB-2304", "SB-2502"]
  expect tab.texts(css(".findings small"))
    == ["The replacement is fitted.", "M-0111 was modified on Jun 3, 2025."]

  tab.click("Why the others don't apply (4)")
  expect tab.texts(css("details small")) == [
    "It's only for serial numbers 1000–1299, 2000–2199.",
    "It's only for TF 700.",
    "No DR-3 is fitted.",
    "No FU-2 is fitted.",
  ]

  expect tab.texts(css(".timeline .badges")) == ["Closes SB-2502", "Closes SB-2304 Opens SB-2502"]
  expect tab.texts(css("tbody tr"))[3].starts_with("Sealing SJ-45 Long-dwell jaws M-0111 SB-2502")
  expect tab.texts(css(".is-modified .type")) == ["SJ-45 ✓"]
}

test "the drawing tells work that's due from work that depends on the nameplate" {
  tab = open_tab("/machines/2")
  expect tab.texts(css(".diagram .type"))
    == ["IF-10", "FU-2 !", "FB-5", "SJ-40 ?", "CK-3", "CD-4", "OF-10", "DR-1", "PC-5", "GD-1"]

  expect tab.texts(css(".is-open .type")) == ["FU-2 !"]
  expect tab.texts(css(".findings .badge")) == ["Check on site", "Open"]
  expect tab.texts(css(".findings small"))
    == ["Swap SJ-40 for SJ-45 if the nameplate reads 1000–1499.", "Modify FU-2."]
}

test "a bulletin that another module rules out names that module" {
  tab = open_tab("/machines/3")
  record_swap(tab, "SB-2304 on Powder bagger")
  tab.click(css("summary"))
  expect tab.is_visible("It isn't needed with PC-7.")
}

test "a machine with an unknown serial number isn't cleared, though no bulletin matches its modules" {
  expect open_tab("/machines/9").texts(css("h1")) == ["Rusk bagger Check on site"]
}

test "an address for a machine that isn't there says so" {
  expect open_tab("/machines/99").is_visible("That machine isn't in the register")
}

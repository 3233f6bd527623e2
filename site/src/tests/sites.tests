// Adding, editing and deleting sites. Two customers may have sites of one name.
import test_tabs { BrowserTab, css, open_tab }

with test_tabs

const refusal = "The register already has a site of that name for that customer."
const first = "Kempten (Alpenhof Molkerei)"
const second = "Kempten (Nordkorn Backwaren)"

fn add_site(tab: BrowserTab, name: Str) {
  tab.click("Add site")
  tab.type(css("dialog select"), "Nordkorn Backwaren")
  tab.type("Name", name)
  tab.click("Save")
}

fn with_two_kemptens() -> BrowserTab {
  tab = open_tab("/")
  add_site(tab, "Kempten")
  tab
}

test "a customer can't add a second site of one name" {
  tab = with_two_kemptens()
  expect tab.count(css(".site")) == 5
  add_site(tab, "kempten")
  expect tab.is_visible(refusal) and tab.count(css(".site")) == 5
}

test "nor can it get one by renaming a site, or from another customer" {
  (site, field, text) =
    each((second, "Customer", "Alpenhof Molkerei"), ("Lübeck", "Name", "KEMPTEN"))
  tab = with_two_kemptens()
  tab.click("Plan a trip to {site}")
  tab.click("Edit site")
  tab.type(field, text)
  tab.click("Save")
  expect tab.is_visible(refusal)
}

test "the search tells the two sites apart, and says whose a machine is" {
  tab = with_two_kemptens()
  tab.press("ctrl+k")
  tab.type(css("dialog input"), "Kempten")
  expect tab.is_visible("Kempten · Alpenhof Molkerei")
  expect tab.is_visible("Powder bagger at {first} · VB 500 · no. 1410")
  tab.click("Kempten · Nordkorn Backwaren")
  expect tab.texts(css("hgroup")) == ["Trip to Kempten Nordkorn Backwaren Monday, March 1, 2027"]
}

test "a site that shares its name has its customer's wherever it's chosen or shown" {
  set_time_limit(120s)
  tab = with_two_kemptens()
  tab.visit("/machines/1")
  tab.click("Edit machine")
  tab.type("Site", second)
  tab.click("Save")

  tab.click("Record SB-2304 on Line 1 wrapper")
  expect tab.texts(css(".preview strong")) == ["Line 1 wrapper at {second}"]
  tab.click("Record swap")
  expect tab.has_text(css(".timeline"), "to Line 1 wrapper at {second}.")

  tab.click("Kempten")
  tab.click("Download kits")
  expect tab.downloads()[0].name == "{second} kits.csv"
  tab.visit("/modules")
  expect tab.texts(css("tbody tr"))[0].ends_with("Line 1 wrapper at {second}")
  tab.visit("/bulletins/1")
  expect tab.texts(css("tbody tr"))[0].starts_with("Powder bagger {first}")
}

test "a site goes by its own name again once its namesake is deleted" {
  tab = with_two_kemptens()
  for button in ["Plan a trip to {second}", "Edit site", "Delete"] { tab.click(button) }
  expect tab.is_visible("Delete {second}?")
  for button in ["Yes, delete", "Sites"] { tab.click(button) }
  expect tab.is_visible("Plan a trip to Kempten")
}

test "a site keeps its address and notes when it passes to another customer" {
  tab = open_tab("/sites/1")
  tab.click("Edit site")
  tab.type("Customer", "Van Doorn Zoetwaren")
  tab.click("Save")
  expect tab.is_visible(
    "Van Doorn Zoetwaren · Illerau 12, 87437 Kempten · Ask for Frau Brandl at gate 2."
  )
  tab.click("Sites")
  expect tab.texts(css("tbody tr")) == [
    "Alpenhof Molkerei Wangen",
    "Nordkorn Backwaren Lübeck",
    "Van Doorn Zoetwaren Breda, Kempten",
  ]
}

test "a site with machines can't be deleted" {
  tab = open_tab("/sites/4")
  tab.click("Edit site")
  tab.click("Delete")
  tab.click("Yes, delete")
  expect tab.is_visible("It can't be deleted while Toffee wrapper refers to it.")
}

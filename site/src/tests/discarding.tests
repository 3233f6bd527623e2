// A form asks before it drops what was entered.
import test_tabs { BrowserTab, css, open_tab, role }
import ./steps { add_customer }

with test_tabs

const question = "Discard what you entered?"

fn begin_bulletin(tab: BrowserTab) {
  tab.click("Bulletins")
  tab.click("Add bulletin")
  tab.type(role(:field, "Title"), "Jaws crack")
}

fn has_kept_title(tab: BrowserTab) -> Bool {
  tab.address() == "/bulletins" and tab.value(role(:field, "Title")) == "Jaws crack"
}

test "Escape asks first, unless the form is untouched" {
  tab = open_tab("/")
  begin_bulletin(tab)
  tab.press("escape")
  expect tab.is_visible(question)
  if each(true, false) { tab.click("Keep editing") } else { tab.press("escape") }
  expect has_kept_title(tab) and not tab.is_visible(question)

  tab.press("escape")
  tab.click("Discard")
  expect tab.count(css("dialog")) == 0 and tab.is_disabled("Undo")

  tab.click("Add bulletin")
  tab.press("escape")
  expect tab.count(css("dialog")) == 0
}

test "Back asks first, even while a change that couldn't be saved lets other moves through" {
  tab = open_tab("/")
  tab.set_storage_full(each(false, true))
  add_customer(tab, "Brezel AG")
  begin_bulletin(tab)
  tab.back()
  tab.click("Keep editing")
  expect has_kept_title(tab)

  tab.back()
  tab.click("Discard")
  expect tab.address() == "/" and tab.count(css("dialog")) == 0
}

test "pressing Back in answer to the question drops nothing" {
  tab = open_tab("/")
  begin_bulletin(tab)
  if each(true, false) { tab.back() } else { tab.press("escape") }
  tab.back()
  tab.click("Keep editing")
  expect has_kept_title(tab) and not tab.is_visible(question)
}

test "the search, which would lead away without asking, doesn't open over a form" {
  tab = open_tab("/")
  begin_bulletin(tab)
  tab.press("ctrl+k")
  expect tab.count(css("dialog")) == 1 and has_kept_title(tab)
}

test "a reload asks after a refused Save, but not after Cancel or one that worked" {
  (name, button, asked) =
    each(("Wangen", "Save", "Leave site?"), ("Ulm", "Save", ""), ("Ulm", "Cancel", ""))
  tab = open_tab("/sites/1")
  tab.click("Edit site")
  tab.type("Name", name)
  tab.click(button)
  expect not tab.is_visible(question)
  tab.reload()
  expect tab.browser_messages().join("") == asked
}

test "an untouched form lets Back and a reload through" {
  tab = open_tab("/")
  tab.click("Plan a trip to Kempten")
  tab.click(each("Edit site", "Record SB-2304 on Line 1 wrapper"))
  if each(true, false) { tab.back() } else { tab.reload() }
  expect tab.count(css("dialog")) == 0 and tab.browser_messages().is_empty()
}

test "what's entered by a click counts too" {
  set_time_limit(120s)
  (screen, clicks) = each<(Str, List<Text>)>(
    ("/machines/1", ["Swap Sealing", "Nothing"]),
    ("/bulletins/1", ["Edit bulletin", "Withdrawn by the factory"]),
    ("/bulletins/1", ["Edit bulletin", "Remove: FW 320"]),
    ("/catalog?shelf=kits", ["Edit K-2200", "Remove part 1"]),
    ("/catalog?shelf=kits", ["Edit K-2200", "Add a line"]),
  )

  tab = open_tab(screen)
  for target in clicks { tab.click(target) }
  tab.press("escape")
  expect tab.is_visible(question)
}

test "Back closes a half-filled form after a yes, and it starts afresh next time" {
  tab = open_tab("/")
  tab.click("Plan a trip to Breda")
  tab.click("Edit site")
  tab.type("Name", "Bre")
  tab.back()
  tab.click("Discard")
  tab.click("Add site")
  expect tab.value("Name") == ""
}

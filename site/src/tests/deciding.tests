// The steps that record a decision on a trip's screen. The page's clock starts on 1 March 2027.
import test_tabs { BrowserTab }

// `job` is a bulletin and a machine, as in "SB-2609 on Line 2 wrapper".
pub fn begin_decision(tab: BrowserTab, job: Str, until: Str? = none) {
  tab.click("Put off or decline {job}")
  tab.click(if until is none { "Declined it" } else { "Put it off" })
  if until is some(day) { tab.type("Until", day) }
  tab.type("Who decided", "Works manager")
}

pub fn decline(tab: BrowserTab, job: Str, reason: Str = "") {
  begin_decision(tab, job)
  if not reason.is_empty() { tab.type("Reason", reason) }
  tab.click("Record decision")
}

pub fn put_off(tab: BrowserTab, job: Str, until: Str) {
  begin_decision(tab, job, until: until)
  tab.click("Record decision")
}

// Each way in which someone can write to the register, starting from the first screen.
import test_tabs { BrowserTab }

pub fn add_customer(tab: BrowserTab, name: Str) {
  tab.click("Add customer")
  tab.type("Name", name)
  tab.click("Save")
}

pub type Write = record | work | deletion | undo | redo | replacement

// Takes every step but the last, and returns the button for that.
pub fn lead_up_to(tab: BrowserTab, write: Write) -> Text {
  add_customer(tab, "Zwieback KG")
  clicks: List<Text> = match write {
    :record => ["Edit Zwieback KG", "Save"]
    :work => ["Plan a trip to Wangen", "Record SB-2601 on Slice packer", "Record swap"]
    :deletion => ["Edit Zwieback KG", "Delete", "Yes, delete"]
    :undo => ["Undo"]
    :redo => ["Undo", "Redo"]
    :replacement => ["Backup", "Start an empty register", "Replace"]
  }

  last = clicks.size - 1
  for target in clicks[..last] { tab.click(target) }

  clicks[last]
}

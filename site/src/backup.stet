// Backing the register up, replacing it, and warning when the browser isn't keeping it.
import browser
import icons { Icon }
import json
import router
import uploads
import widgets/dialog
import widgets/menus
import ./forms/forms
import ./rules/loading { read_backup }
import ./rules/register { Register }
import ./store

pub view BackupMenu() {
  <menus.Menu class="ghost icon" aria-label="Backup" data-tip="Backup">
    view label() { <Icon name={icons.database}/> }
    <menus.MenuItem on.click={download_backup()}>"Download a backup"</menus.MenuItem>
    if store.unread_text is some(text) {
      <menus.MenuItem on.click={download(text)}>
        "Download the register that couldn't be read"
      </menus.MenuItem>
    }
    <menus.MenuItem on.click={forms.show(:restore)}>"Restore a backup"</menus.MenuItem>
    <menus.MenuItem on.click={start_afresh()}>"Start an empty register"</menus.MenuItem>
    <menus.MenuItem on.click={replace_with(store.register, store.first_register, "the sample")}>
      "Load the sample"
    </menus.MenuItem>
  </menus.Menu>
}

fn download_backup() {
  store.catch_up()
  download(json.encode(store.register))
}

fn download(text: Str) {
  Files.download(File([text], "retrofit-register-{store.today()}.json"))
}

fn start_afresh() { replace_with(store.register, Register(), "an empty one") }

action replace_with(seen: Register, replacement: Register, name: Text) {
  skip if running

  detail = "It has {store.register.machines.size.with_noun("machine", "machines")} now, and would have {replacement.machines.size}."
  if await dialog.confirm(
    "Replace the whole register with {name}?",
    detail: detail,
    accept: "Replace",
    is_destructive: true,
  ) {
    store.replace_all(seen, replacement, "Replaced the register with {name}")
    forms.close()
  }
}

pub view RestoreForm() {
  var problem = ""

  action open(files: List<File>) {
    skip if running

    file = files.first() else return
    @problem = ""
    if await Files.read_text(file) is some(text)
        and read_backup(text, store.today()) is some(restored) {
      replace_with(forms.seen, restored, "the backup")
    } else {
      @problem = "That file isn't a complete backup of a register, so nothing was changed."
    }
  }

  <dialog.Dialog class="editor" aria-label="Restore a backup" on.close={forms.close()}>
    <h2>"Restore a backup"</h2>
    <uploads.DropZone class="empty" on.files={open(value)}>
      <p>"Drop the file here."</p>
      <uploads.FileButton accept=".json" multiple={false} on.files={open(value)}>
        "Choose a file"
      </uploads.FileButton>
    </uploads.DropZone>
    if not @problem.is_empty() { <p class="alert danger" role="alert">{@problem}</p> }
    <footer><button on.click={forms.close()}>"Cancel"</button></footer>
  </dialog.Dialog>
}

pub view StorageWarnings() {
  live leaving = router.hold_before_leaving(store.has_save_failed, "Leave without saving?")

  // Unsaved work outlasts a move to another screen. The browser asks before a reload or a close.
  task allow_other_screens {
    run while @leaving.is_held

    @leaving.go_on()
  }

  if store.is_unreadable {
    <div class="alert danger banner" role="alert">
      <span>
        "The saved register couldn't be read, so this is the sample. Download what was saved before you change anything."
      </span>
      <button class="small" on.click={download(store.saved_text())}>
        "Download what was saved"
      </button>
    </div>
  }
  if store.has_save_failed {
    <p class="alert danger" role="alert">
      "This browser couldn't save the latest change. Download a backup before you close the page."
    </p>
  }
}

pub view SampleNote() {
  if store.register == store.first_register and not store.is_unreadable {
    <div class="alert primary banner">
      <span>
        "These customers are made up, so try anything. Changes are kept in this browser only."
      </span>
      <button class="small" on.click={start_afresh()}>"Start your own register"</button>
    </div>
  }
}

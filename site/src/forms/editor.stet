// The dialog that every form is drawn in.
import time
import widgets/dialog
import ../rules/changes { Change }
import ../rules/links { Ref }
import ../rules/records { Record }
import ../store
import ./forms

// `change` is none until the fields are complete, and `hint` may say what they lack. `done` is what
// the toast says afterward. The change is dated today unless there's a `day`.
pub view Editor(
  title: Str,
  change: Change?,
  done: Str,
  submit: Str = "Save",
  day: time.Date? = none,
  deletes: Ref? = none,
  hint: Str? = none,
  children: view(),
) {
  var problem = ""

  fn save() {
    wanted = change else {
      @problem = hint else "Fill in the form first."
      return
    }

    commit(wanted, done)
  }

  action delete(record: Ref) {
    skip if running

    name = record.name_in(store.register) else return
    detail = if record is :machine(_) { "Its modules are deleted with it." } else { "" }
    if await dialog.confirm(
      "Delete {name}?",
      detail: detail,
      accept: "Yes, delete",
      is_destructive: true,
    ) {
      commit(:delete(record), "Deleted {name}")
    }
  }

  fn commit(wanted: Change, label: Str) {
    store.commit(forms.seen, wanted, label, day else store.today()) catch refusal {
      @problem = refusal.message()
      return
    }

    forms.close()
  }

  // An AlertDialog ignores a stray click outside, which would otherwise lose a half-filled form.
  <dialog.AlertDialog class="editor" aria-label={title} on.close={forms.dismiss()}>
    <form
      on.submit={save()}
      on.input={
        @problem = ""
        forms.touch()
      }
    >
      <h2>{title}</h2>
      children()
      <footer class="pinned">
        if not @problem.is_empty() { <p class="alert danger" role="alert">{@problem}</p> }
        if deletes is some(record) {
          <button type="button" class="ghost danger apart" on.click={delete(record)}>
            "Delete"
          </button>
        }
        <button type="button" on.click={forms.close()}>"Cancel"</button>
        <button class="primary">{submit}</button>
      </footer>
    </form>
  </dialog.AlertDialog>
}

// Adds `record` if it wasn't in the register when the form opened, and otherwise edits or deletes
// it. `draft` is none until the fields are complete. `addition` is for a record that takes more
// than `:add` to add.
pub view RecordEditor(
  noun: Str,
  record: Ref,
  draft: Record?,
  addition: Change? = none,
  hint: Str? = none,
  children: view(),
) {
  var is_new = not record.is_in(forms.seen)
  live name = record.name_in(store.register)

  fn change() -> Change? {
    if @is_new { addition else :add(try draft) } else { :update(try draft) }
  }

  <Editor
    title={@name.map(it => "Edit {it}") else "New {noun}"}
    change={change()}
    hint={hint}
    done="Saved the {noun}"
    deletes={@name.map(_ => record)}
  >
    children()
  </Editor>
}

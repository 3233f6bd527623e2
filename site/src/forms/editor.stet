// The dialog that every form is drawn in.
import time
import widgets/dialog
import ../rules/changes { Change }
import ../store
import ./forms

// `change` is none until the fields are complete, and `done` is what the toast says afterward. The
// change is dated today unless there's a `day`.
pub view Editor(
  title: Str,
  change: Change?,
  done: Str,
  submit: Str = "Save",
  day: time.Date? = none,
  children: view(),
) {
  var problem = ""

  fn save() {
    wanted = change else {
      @problem = "Fill in the form first."
      return
    }

    store.commit(wanted, done, day else store.today()) catch refusal {
      @problem = refusal.message()
      return
    }

    forms.close()
  }

  // An AlertDialog ignores a stray click outside, which would otherwise lose a half-filled form.
  <dialog.AlertDialog class="editor" aria-label={title} on.close={forms.close()}>
    <form on.submit={save()}>
      <h2>{title}</h2>
      children()
      if not @problem.is_empty() { <p class="alert danger" role="alert">{@problem}</p> }
      <footer>
        <button type="button" on.click={forms.close()}>"Cancel"</button>
        <button class="primary">{submit}</button>
      </footer>
    </form>
  </dialog.AlertDialog>
}

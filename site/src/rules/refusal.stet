// Why a change wasn't made.
pub type Refusal =
  | missing_record        // It refers to a record that isn't in the register.
  | unsuited_bulletin     // The bulletin doesn't prescribe a modification of that module.
  | changed_since_opened  // What the form is about is no longer as the form found it.
  | missed_save           // It would replace a whole register that has been saved meanwhile.
  | in_use(by: Text)
  | duplicate(what: Text)
  | already_done
  | contradiction(why: Text)

pub fn Refusal.message(self) -> Text {
  match self {
    // A form offers only what's there and suits, so these two have the same likely cause.
    :missing_record | :unsuited_bulletin =>
      "Something that this refers to has been changed or deleted, perhaps in another tab."
    :missed_save =>
      "Another tab has changed the register, so nothing was done. Check, and try again."
    :changed_since_opened =>
      "This has been changed or deleted since this form was opened. Cancel, and look again."
    :in_use(user) => "It can't be deleted while {user} refers to it."
    :duplicate(what) => "The register already has {what}."
    :already_done => "That has already been recorded."
    :contradiction(why) => why
  }
}

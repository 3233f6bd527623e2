// Why a change wasn't made.
pub type Refusal =
  | gone
  | out_of_date
  | overtaken
  | in_use(by: Text)
  | duplicate(what: Text)
  | already_done
  | contradiction(why: Text)

pub fn Refusal.message(self) -> Text {
  match self {
    :gone => "Something that this refers to has been changed or deleted, perhaps in another tab."
    :out_of_date =>
      "Another tab has changed the register, so nothing was done. Check, and try again."
    :overtaken =>
      "This has been changed or deleted since this form was opened. Cancel, and look again."
    :in_use(user) => "It can't be deleted while {user} refers to it."
    :duplicate(what) => "The register already has {what}."
    :already_done => "That has already been recorded."
    :contradiction(why) => why
  }
}

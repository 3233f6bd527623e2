// No tab undoes what another has saved. This file has each comparison that sees to that.
//
// A new form needs no check of its own. It opens by `forms.show`, which keeps the register of that
// moment as `seen`, and gives its Change to an Editor, which saves by `store.commit`. A new kind of
// saved data needs a line in `keeps_news`.
//
// A tab may have heard of the other's save, or not, and each check catches what the others can't:
//
// - `apply_since` is for a save that was heard while a form was open. The tab then shows the latest
//   register, but the form was filled in from `seen`. Only a change that would undo some of that
//   save is refused, as `changed_since_opened`.
// - `check_unchanged`, in `store.write`, is for a save that wasn't heard, as in a frozen tab. Every
//   write stores a whole register, Undo's too, so any such save is a reason to refuse, as
//   `missed_save`.
// - `check_unchanged`, in `store.replace_all`, is for a save that was heard while its form or its
//   question was open. `store.write` would let that through, and there's no Change for
//   `apply_since` to judge.
//
// `changes.apply` knows nothing of `seen`. It refuses a change that doesn't fit the register, such
// as work that's done already, and it makes no difference there which tab is the cause.
import time
import ./changes { Change, Outcome, apply }
import ./inventory { Module }
import ./links { is_filed_by_id }
import ./recorded_decisions { Subject, is_part_of, outstanding_for }
import ./records { Record }
import ./refusal { Refusal }
import ./register { Register }

// Makes a change that was asked for in a form, which opened when the register was `seen`.
pub fn apply_since(seen: Register, before: Register, change: Change, day: time.Date) -> Outcome {
  claim if succeeds { identical(result, apply(before, change, day)) }
  claim if identical(seen, before) and apply(before, change, day) returns _ { succeeds }

  // An edit replaces only the version that its form opened with.
  claim if succeeds and change is :update(edited) {
    every record: Record {
      if record.ref() == edited.ref() { record.is_in(before) == record.is_in(seen) }
    }
  }

  // A record that has been added or edited meanwhile is neither replaced nor deleted.
  claim if succeeds {
    every record: Record {
      if record.is_in(before) and not record.is_in(seen) { record.is_in(result.register) }
    }
  }

  // A module that has been fitted meanwhile stays on that machine.
  claim if succeeds {
    every id, it in before.inventory.modules {
      if it.machine is not none and seen.inventory.modules.get(id)?.machine != it.machine {
        result.register.inventory.modules.get(id)?.machine == it.machine
      }
    }
  }

  // A modification that has been recorded meanwhile stays on its module.
  claim if succeeds {
    every id, it in before.inventory.modules {
      every made in it.modifications {
        (seen.inventory.modules.get(id) is some(was) and was.modifications.has(made))
          or (result.register.inventory.modules.get(id) is some(now)
            and now.modifications.has(made))
      }
    }
  }

  // No decision replaces one that has been made or taken back meanwhile.
  claim if succeeds and is_filed_by_id(before) {
    every subject, decision in result.register.decisions {
      before.decisions.get(subject) == decision
        or before.decisions.get(subject) == seen.decisions.get(subject)
    }
  }

  if is_edited_since(seen, before, change) { fail Refusal.changed_since_opened }
  outcome = apply(before, change, day)
  if is_decided_since(seen, before, change) or not keeps_news(seen, before, outcome.register) {
    fail Refusal.changed_since_opened
  }

  outcome
}

// `known` is the register that the write was meant to replace.
pub fn check_unchanged(known: Register, current: Register) {
  claim succeeds == (current == known)

  if current != known { fail Refusal.missed_save }
}

// `keeps_news` would let through an edit that's just like the other tab's. This is asked before
// `apply`, so that nobody is told to correct a form that can't be saved anyway.
fn is_edited_since(seen: Register, before: Register, change: Change) -> Bool {
  change is :update(record) and record.version_in(before) != record.version_in(seen)
}

// `keeps_news` can't look at decisions, since other changes may end one that's new, and rightly.
fn is_decided_since(seen: Register, before: Register, change: Change) -> Bool {
  claim if not result and is_filed_by_id(before) and change is :decide(job, _) {
    every subject: Subject {
      if is_part_of(subject, job, before) {
        before.decisions.get(subject) == seen.decisions.get(subject)
      }
    }
  }

  :decide(job, _) = change else return false
  outstanding_for(before, job).any(it => {
    subject = (job.machine, it.id)
    before.decisions.get(subject) != seen.decisions.get(subject)
  })
}

// Whether `after` still has whatever `before` has and `seen` didn't. This catches what a change
// does along the way, as when deleting a machine would scrap a module that has just been fitted.
fn keeps_news(seen: Register, before: Register, after: Register) -> Bool {
  keeps_records(seen.customers, before.customers, after.customers)
    and keeps_records(seen.sites, before.sites, after.sites)
    and keeps_records(seen.machines, before.machines, after.machines)
    and keeps_records(seen.bulletins, before.bulletins, after.bulletins)
    and keeps_records(seen.models, before.models, after.models)
    and keeps_records(seen.types, before.types, after.types)
    and keeps_records(seen.kits, before.kits, after.kits)
    and keeps_records(seen.parts, before.parts, after.parts)
    and before.seen_empty.all(it => seen.seen_empty.has(it) or after.seen_empty.has(it))
    and before.inventory.modules.all(
      (id, it) => keeps_work(seen.inventory.modules.get(id), it, after.inventory.modules.get(id))
    )
}

fn keeps_records<K: Key, V: Equal>(seen: Map<K, V>, before: Map<K, V>, after: Map<K, V>) -> Bool {
  before.all((id, it) => seen.get(id) == it or after.get(id) == it)
}

// A module that has only come into the store may be taken out of it, and one that has moved may
// still be modified.
fn keeps_work(seen: read Module?, before: Module, after: read Module?) -> Bool {
  (before.machine is none or seen?.machine == before.machine or after?.machine == before.machine)
    and before.modifications.all(
      made => (seen is some(was) and was.modifications.has(made))
        or (after is some(now) and now.modifications.has(made))
    )
}

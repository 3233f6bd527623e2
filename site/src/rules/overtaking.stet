// A form may stay open while another tab saves, and mustn't then undo what that tab has done.
import time
import ./changes { Change, Outcome, apply }
import ./decisions { Subject, is_part_of, outstanding_for }
import ./inventory { Module }
import ./links { is_filed_by_id }
import ./records { Record }
import ./refusal { Refusal }
import ./register { Register }

// Makes a change that was asked for in a form, which opened when the register was `seen`.
pub fn apply_since(seen: Register, before: Register, change: Change, day: time.Date) -> Outcome {
  claim if succeeds { identical(result, apply(before, change, day)) }
  claim if identical(seen, before) and apply(before, change, day) returns _ { succeeds }

  // A record that has been added or edited meanwhile is neither replaced nor deleted.
  claim if succeeds {
    every record: Record {
      if record.is_in(before) and not record.is_in(seen) { record.is_in(result.register) }
    }
  }

  // A module that has been fitted meanwhile stays on that machine.
  claim if succeeds {
    every id, it in before.inventory.modules {
      if it.machine is not none and seen.inventory.modules.get(id)?.machine != it.machine {
        result.register.inventory.modules.get(id)?.machine == it.machine
      }
    }
  }

  // A modification that has been recorded meanwhile stays on its module.
  claim if succeeds {
    every id, it in before.inventory.modules {
      every made in it.modifications {
        (seen.inventory.modules.get(id) is some(was) and was.modifications.has(made))
          or (result.register.inventory.modules.get(id) is some(now)
            and now.modifications.has(made))
      }
    }
  }

  // No decision replaces one that has been made or taken back meanwhile.
  claim if succeeds and is_filed_by_id(before) {
    every subject, decision in result.register.decisions {
      before.decisions.get(subject) == decision
        or before.decisions.get(subject) == seen.decisions.get(subject)
    }
  }

  outcome = apply(before, change, day)
  if is_decided_since(seen, before, change) or not keeps_news(seen, before, outcome.register) {
    fail Refusal.changed_since_opened
  }

  outcome
}

fn is_decided_since(seen: Register, before: Register, change: Change) -> Bool {
  claim if not result and is_filed_by_id(before) and change is :decide(job, _) {
    every subject: Subject {
      if is_part_of(subject, job, before) {
        before.decisions.get(subject) == seen.decisions.get(subject)
      }
    }
  }

  :decide(job, _) = change else return false
  outstanding_for(before, job).any(it => {
    subject = (job.machine, it.id)
    before.decisions.get(subject) != seen.decisions.get(subject)
  })
}

// Whether `after` still has whatever `before` has and `seen` didn't.
fn keeps_news(seen: Register, before: Register, after: Register) -> Bool {
  keeps_records(seen.customers, before.customers, after.customers)
    and keeps_records(seen.sites, before.sites, after.sites)
    and keeps_records(seen.machines, before.machines, after.machines)
    and keeps_records(seen.bulletins, before.bulletins, after.bulletins)
    and keeps_records(seen.models, before.models, after.models)
    and keeps_records(seen.types, before.types, after.types)
    and keeps_records(seen.kits, before.kits, after.kits)
    and keeps_records(seen.parts, before.parts, after.parts)
    and before.seen_empty.all(it => seen.seen_empty.has(it) or after.seen_empty.has(it))
    and before.inventory.modules.all(
      (id, it) => keeps_work(seen.inventory.modules.get(id), it, after.inventory.modules.get(id))
    )
}

fn keeps_records<K: Key, V: Equal>(seen: Map<K, V>, before: Map<K, V>, after: Map<K, V>) -> Bool {
  before.all((id, it) => seen.get(id) == it or after.get(id) == it)
}

// A module that has only come into the store may be taken out of it.
fn keeps_work(seen: read Module?, before: Module, after: read Module?) -> Bool {
  (before.machine is none or seen?.machine == before.machine or after?.machine == before.machine)
    and before.modifications.all(
      made => (seen is some(was) and was.modifications.has(made))
        or (after is some(now) and now.modifications.has(made))
    )
}

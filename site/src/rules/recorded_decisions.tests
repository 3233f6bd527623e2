import json
import ./bulletin { SerialRange, Urgency }
import ./changes { Change, apply }
import ./decision { Stance }
import ./fixtures {
  best_jaws, bulletin_for, day, days_on, decided, new_jaws, north, old_drive, old_jaws,
  small_register, south,
}
import ./ids { CustomerId, ModuleId, SiteId }
import ./loading { read_backup, read_register }
import ./register { Customer, Machine, Site }

const swap = bulletin_for(1, old_jaws, :swap(new_jaws.id))
const job = job_of(north.id, swap)
const declined = decided(:declined)

fn make(edit register: Register, change: Change) {
  register = apply(register, change, day).register
}

fn revise(edit register: Register, it: Bulletin) {
  is_new = not register.bulletins.has(it.id)
  make(edit register, if is_new { :add(:bulletin(it)) } else { :update(:bulletin(it)) })
}

// SB-1 is open on both machines.
fn with_old_jaws() -> Register {
  var register = small_register()
  for it in [north, south] {
    make(edit register, :work(:fit_new(old_jaws.id, it.id, none)))
  }

  register
}

fn with_refusal() -> Register { apply(with_old_jaws(), :decide(job, declined), day).register }

test "a decision goes on the job's outstanding bulletins, replaces an earlier one, and is logged" {
  var register = with_refusal()
  revise(edit register, Bulletin { ..swap, id: BulletinId(3), number: "SB-3" })
  revise(edit register, Bulletin {
    ..swap,
    id: BulletinId(4),
    number: "SB-4",
    unless: [old_drive.id],
  })

  revise(edit register, bulletin_for(5, old_jaws, :modify))
  make(edit register, :work(:fit_new(old_drive.id, north.id, none)))
  expect register.decisions.keys() == [(north.id, swap.id)]

  later = Decision { stance: :put_off(days_on(1)), by: "Bo", reason: "Busy", day: days_on(-2) }
  make(edit register, :decide(job, later))
  expect register.decisions == Map.of([1, 3], id => ((north.id, BulletinId(id)), later))
  make(edit register, :take_back(job))
  expect register.decisions.is_empty()
  expect register.history[3..].filter(it => it.modules.is_empty()).map(it => (it.day, it.text)) == [
    (days_on(-2), "Bo put off SB-1 and SB-3 until 10 March 2026. Reason: Busy"),
    (day, "The decision on SB-1 and SB-3 was taken back."),
  ]

  expect make(edit register, :take_back(job)) fails Refusal.already_done
}

test "a follow-up takes no decision" {
  follow_up = job_of(north.id, bulletin_for(2, new_jaws, :modify))
  change = Change.decide(follow_up, declined)
  expect apply(with_old_jaws(), change, day) fails Refusal.changed_since_opened
}

test "a decision needs a name, a day that has come, and an end that's later" {
  decision = each(
    Decision { ..declined, by: " \u{a0}" },
    Decision { ..declined, day: days_on(1) },
    decided(:put_off(day)),
    decided(:put_off(days_on(-1))),
  )

  expect apply(with_old_jaws(), :decide(job, decision), day) fails Refusal.contradiction(_)
}

test "safety work can only be put off, for 90 days from the day decided, in a backup too" {
  (stance, is_allowed) = each<(Stance, Bool)>(
    (:declined, false),
    (:put_off(days_on(80)), true),
    (:put_off(days_on(81)), false),
  )

  decision = Decision { ..decided(stance), day: days_on(-10) }
  var register = with_old_jaws()
  expect apply(register, :decide(job, decision), day) succeeds

  safety = Bulletin { ..swap, id: BulletinId(3), number: "SB-3", urgency: :safety }
  revise(edit register, safety)
  if is_allowed {
    expect apply(register, :decide(job, decision), day) succeeds
  } else {
    expect apply(register, :decide(job, decision), day) fails Refusal.contradiction(_)
  }

  register.decisions[(north.id, safety.id)] = decision
  expect (read_backup(json.encode(register), day) == register) == is_allowed
  expect (read_register(json.encode(register)) == register) == is_allowed
}

test "a backup can't have a decision that's waiting for its work, or is dated well ahead" {
  var register = with_old_jaws()
  (machine, bulletin, ahead, is_allowed) =
    each((1, 1, 1, true), (1, 1, 2, false), (1, 2, 0, false), (1, 99, 0, false), (99, 1, 0, false))

  register.decisions[(MachineId(machine), BulletinId(bulletin))] = Decision {
    ..declined,
    day: days_on(ahead),
  }

  expect (read_backup(json.encode(register), day) == register) == is_allowed
}

test "a decision ends for good with some revisions of its bulletin, and outlasts the others" {
  (revised, lasts) = each(
    (Bulletin { ..swap, urgency: :safety }, false),
    (Bulletin { ..swap, remedy: :modify }, false),
    (Bulletin { ..swap, remedy: :swap(best_jaws.id) }, false),
    (Bulletin { ..swap, is_withdrawn: true }, false),
    (Bulletin { ..swap, serials: [SerialRange { first: 151, last: none }] }, false),
    (Bulletin { ..swap, serials: [SerialRange { first: 150, last: none }] }, true),
    (Bulletin { ..swap, number: "SB-9", title: "Jaws", details: "Take care." }, true),
  )

  var register = with_refusal()
  for it in [revised, swap] { revise(edit register, it) }

  expect register.decisions.size == Int(lasts)
}

test "a decision outlasts a lower urgency, but not a return from it" {
  var register = with_refusal()
  revise(edit register, Bulletin { ..swap, urgency: :recommended })
  expect register.decisions.size == 1
  revise(edit register, swap)
  expect register.decisions.is_empty()
}

test "a decision ends if its bulletin is turned to another of the machine's modules" {
  var register = with_old_jaws()
  rework = bulletin_for(3, old_jaws, :modify)
  revise(edit register, rework)
  make(edit register, :work(:fit_new(old_drive.id, north.id, none)))
  make(edit register, :decide(job_of(north.id, rework), declined))
  revise(edit register, Bulletin { ..rework, target: old_drive.id })
  expect register.decisions.is_empty()
}

test "a decision goes with its machine to another site, but not to another customer" {
  var register = with_refusal()
  make(edit register, :add(:customer(Customer { id: CustomerId(2), name: "Brezel" })))
  owner = each(1, 2)
  kiel = Site { id: SiteId(2), customer: CustomerId(owner), name: "Kiel" }
  make(edit register, :add(:site(kiel)))
  for it in [Machine { ..north, site: kiel.id }, north] {
    make(edit register, :update(:machine(it)))
  }

  expect register.decisions.size == Int(owner == 1)
}

test "a decision stays with its machine if the module is exchanged for one like it" {
  var register = with_refusal()
  make(edit register, :work(:fit_new(old_jaws.id, north.id, ModuleId(1))))
  make(edit register, :work(:fit(ModuleId(1), south.id, ModuleId(2))))
  expect register.decisions.keys() == [(north.id, swap.id)]
}

test "a decision doesn't stop its machine or its bulletin from being deleted" {
  var register = with_refusal()
  make(edit register, each(Change.delete(:machine(north.id)), Change.delete(:bulletin(swap.id))))
  expect register.decisions.is_empty()
}

import ./bulletin { Serial, SerialRange }
import ./fixtures {
  best_jaws, build_of, bulletin_for, curtain, day, hundreds, new_drive, new_jaws, old_drive,
  old_jaws, with_rivals,
}
import ./inventory { Modification }

const machine = MachineId(1)
const two_hundreds = SerialRange { first: 200, last: 299 }
const to_new_jaws = bulletin_for(1, old_jaws, :swap(new_jaws.id))

fn needs(build: Build, bulletins: [Bulletin]) -> List<Text> {
  calls_for(machine, build, bulletins).map(call => "{call.bulletin.number} {call.need.name}")
}

test "a chain of swaps is followed to its end" {
  bulletins = [
    bulletin_for(3, best_jaws, :modify),
    bulletin_for(2, new_jaws, :swap(best_jaws.id)),
    to_new_jaws,
  ]
  expect needs(build_of(150, [old_jaws]), bulletins)
    == ["SB-1 due", "SB-3 follow_up", "SB-2 follow_up"]
}

test "two bulletins that undo each other are each listed once" {
  bulletins = [to_new_jaws, bulletin_for(2, new_jaws, :swap(old_jaws.id))]
  expect needs(build_of(150, [old_jaws]), bulletins) == ["SB-1 due", "SB-2 follow_up"]
}

test "a follow-up that depends on an unsure swap is found whichever way the nameplate reads" {
  bulletins = [
    to_new_jaws,
    Bulletin { ..bulletin_for(2, old_drive, :swap(new_drive.id)), serials: [hundreds] },
    Bulletin { ..bulletin_for(3, new_jaws, :modify), together_with: [old_drive.id] },
    Bulletin { ..bulletin_for(4, new_jaws, :modify), together_with: [new_drive.id] },
  ]

  fitted = [old_jaws, old_drive]
  expect needs(build_of(150, fitted), bulletins) == ["SB-1 due", "SB-2 due", "SB-4 follow_up"]
  expect needs(build_of(300, fitted), bulletins) == ["SB-1 due", "SB-3 follow_up"]
  expect needs(build_of(none, fitted), bulletins)
    == ["SB-1 due", "SB-2 if_confirmed", "SB-3 follow_up", "SB-4 follow_up"]
}

test "a follow-up is found if the nameplate could rule one unsure swap in and another out" {
  bulletins = [
    Bulletin { ..to_new_jaws, serials: [hundreds] },
    Bulletin { ..bulletin_for(2, old_drive, :swap(new_drive.id)), serials: [two_hundreds] },
    Bulletin { ..bulletin_for(3, new_jaws, :modify), together_with: [old_drive.id] },
  ]

  fitted = [old_jaws, old_drive]
  expect needs(build_of(150, fitted), bulletins) == ["SB-1 due", "SB-3 follow_up"]
  expect needs(build_of(none, fitted), bulletins)
    == ["SB-1 if_confirmed", "SB-2 if_confirmed", "SB-3 follow_up"]
}

test "a follow-up isn't listed if no one serial number leads to it" {
  bulletins = [
    Bulletin { ..to_new_jaws, serials: [hundreds] },
    Bulletin { ..bulletin_for(2, new_jaws, :modify), serials: [two_hundreds] },
  ]

  expect needs(build_of(none, [old_jaws]), bulletins) == ["SB-1 if_confirmed"]
}

test "a range that ends at the highest number has no number after it to try" {
  endless = Bulletin { ..to_new_jaws, serials: [SerialRange { first: 100, last: Int.max_value() }] }
  expect needs(build_of(none, [old_jaws]), [endless, bulletin_for(2, new_jaws, :modify)])
    == ["SB-1 if_confirmed", "SB-2 follow_up"]
}

test "a follow-up of one replacement is found, though a rival replacement would rule it out" {
  bulletins = [
    to_new_jaws,
    bulletin_for(2, old_jaws, :swap(best_jaws.id)),
    Bulletin { ..bulletin_for(3, old_drive, :modify), unless: [old_jaws.id, best_jaws.id] },
  ]

  expect needs(build_of(150, [old_jaws, old_drive]), bulletins)
    == ["SB-1 due", "SB-2 due", "SB-3 follow_up"]
}

test "a chain of swaps is followed from whatever an unrecorded station could hold" {
  bulletins = [
    Bulletin { ..to_new_jaws, together_with: [new_drive.id] },
    bulletin_for(2, new_jaws, :swap(best_jaws.id)),
    Bulletin { ..bulletin_for(3, curtain, :modify), unless: [old_jaws.id, new_jaws.id] },
    Bulletin { ..bulletin_for(4, best_jaws, :modify), serials: [two_hundreds] },
    Bulletin { ..bulletin_for(5, best_jaws, :modify), unless: [curtain.id] },
    bulletin_for(6, best_jaws, :modify),
  ]

  build = Build { ..build_of(150, [old_jaws, curtain]), unrecorded_types: [old_drive, new_drive] }
  expect needs(build, bulletins)
    == ["SB-1 if_confirmed", "SB-2 follow_up", "SB-3 follow_up", "SB-6 follow_up"]
}

test "a swap in doubt doesn't bring back a modification that's done" {
  rework = bulletin_for(2, curtain, :modify)
  var build = Build { ..build_of(150, [curtain]), unrecorded_types: [old_jaws, new_jaws] }
  build.modules[0].modifications.push(Modification { bulletin: rework.id, day })
  expect needs(build, [to_new_jaws, rework]) == ["SB-1 if_confirmed"]
}

test "follow-ups stay exact while no swap hangs on an unrecorded station" {
  bulletins = [
    to_new_jaws,
    bulletin_for(2, old_drive, :swap(new_drive.id)),
    Bulletin { ..bulletin_for(3, new_jaws, :modify), together_with: [old_drive.id] },
    Bulletin { ..bulletin_for(4, curtain, :modify), together_with: [new_drive.id] },
  ]

  build = Build { ..build_of(150, [old_jaws, old_drive]), unrecorded_types: [curtain] }
  expect needs(build, bulletins) == ["SB-1 due", "SB-2 due", "SB-4 follow_up"]
}

// The jaws and the drive are swapped together, so SB-3 never opens.
const swapped_together = [
  to_new_jaws,
  bulletin_for(2, old_drive, :swap(new_drive.id)),
  Bulletin { ..bulletin_for(3, new_jaws, :modify), together_with: [old_drive.id] },
]

fn is_exact(serial: Serial?, rivals: [Int], more: [Bulletin] = []) -> Bool {
  (build, bulletins) =
    with_rivals(build_of(serial, [old_jaws, old_drive]), swapped_together + more, rivals)
  not needs(build, bulletins).has("SB-3 follow_up")
}

test "follow-ups are exact up to 2,000 combinations" {
  expect is_exact(150, [40, 50]) and not is_exact(150, [3, 23, 29])
}

test "rivals that come up later multiply the combinations, but two bulletins for a swap don't" {
  later = [
    bulletin_for(4, new_jaws, :swap(best_jaws.id)),
    bulletin_for(5, new_jaws, :swap(old_jaws.id)),
  ]
  expect is_exact(150, [40, 25], more: later) and not is_exact(150, [7, 11, 13], more: later)
  expect is_exact(150, [40, 50], more: [Bulletin { ..to_new_jaws, number: "SB-4" }])
}

// The ranges cut the numbers into 0-99, 100-199, 200-299 and the rest.
test "an unknown serial number multiplies the combinations by its stretches" {
  ranged = [Bulletin { ..bulletin_for(4, curtain, :modify), serials: [hundreds, two_hundreds] }]
  expect is_exact(none, [20, 25], more: ranged) and not is_exact(none, [3, 167], more: ranged)
  expect is_exact(150, [3, 167], more: ranged)
}

test "a machine with no rival swaps is exact, however many stretches there are" {
  serials = List.filled_by(1100, it => SerialRange { first: 2 * it, last: 2 * it })
  expect is_exact(none, [], more: [Bulletin { ..bulletin_for(4, curtain, :modify), serials }])
}

test "one card has both bulletins for a swap, and is as sure as the surer of them" {
  unsure = Bulletin { ..bulletin_for(2, old_jaws, :swap(new_jaws.id)), serials: [hundreds] }
  cards =
    job_cards(calls_for(machine, build_of(none, [old_jaws]), [unsure, to_new_jaws]).reversed())
  expect cards.map(card => (card.need, card.bulletins.size)) == [(Need.due, 2)]
}

test "a card knows when another job swaps its module out" {
  bulletins = [to_new_jaws, bulletin_for(2, old_jaws, :modify), bulletin_for(3, old_drive, :modify)]
  cards = job_cards(calls_for(machine, build_of(150, [old_jaws, old_drive]), bulletins))
  expect cards.map(card => card.rival_swap(cards)) == [none, new_jaws.id, none]
}

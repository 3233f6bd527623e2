import ./bulletin { SerialRange }
import ./fixtures {
  build_of, bulletin_for, curtain, day, hundreds, new_drive, new_jaws, old_drive, old_jaws,
}
import ./inventory { Modification }

const rework = Bulletin {
  ..bulletin_for(1, old_jaws, :modify),
  serials: [hundreds, SerialRange { first: 500, last: none }],
}

test "both ends of a range are in it, and a range may have no end" {
  expect judge(rework, build_of(each(100, 199, 500, 9_000_000), [old_jaws])) == :open
  expect judge(rework, build_of(each(0, 99, 200, 499), [old_jaws])) == :exempt(:other_serial)
}

test "an unknown serial number is checked on site, even with no bulletins at all" {
  expect judge(rework, build_of(none, [old_jaws])) == :check_on_site
  expect standing([], build_of(none, [old_jaws])) == :check_on_site
}

test "a bulletin for every serial number is open without knowing it" {
  expect judge(Bulletin { ..rework, serials: [] }, build_of(none, [old_jaws])) == :open
}

test "the whole combination has to match" {
  combined = Bulletin { ..rework, together_with: [new_drive.id], unless: [curtain.id] }
  expect judge(combined, build_of(150, [old_jaws, new_drive])) == :open
  expect judge(combined, build_of(150, [old_jaws, old_drive])) == :exempt(:lacks(new_drive.id))
  expect judge(combined, build_of(150, [new_jaws, new_drive])) == :exempt(:lacks(old_jaws.id))
  expect judge(combined, build_of(150, [old_jaws, new_drive, curtain])) == :exempt(:has(curtain.id))
}

test "other models and withdrawn bulletins are exempt" {
  build = build_of(150, [old_jaws])
  expect judge(Bulletin { ..rework, models: [ModelId(2)] }, build) == :exempt(:other_model)
  expect judge(Bulletin { ..rework, is_withdrawn: true }, build) == :exempt(:withdrawn)
}

test "a modification completes only its own bulletin" {
  var build = build_of(150, [old_jaws])
  build.modules[0].modifications.push(Modification { bulletin: rework.id, day })
  expect judge(rework, build) == :done
  expect judge(bulletin_for(2, old_jaws, :modify), build) == :open
}

test "a bulletin that's revised from a modification to a swap opens again" {
  var build = build_of(150, [old_jaws])
  build.modules[0].modifications.push(Modification { bulletin: rework.id, day })
  expect judge(Bulletin { ..rework, remedy: :swap(new_jaws.id) }, build) == :open
}

test "a swap is done once its replacement is fitted" {
  expect judge(bulletin_for(1, old_jaws, :swap(new_jaws.id)), build_of(150, [new_jaws])) == :done
}

test "a machine is clear only if it has modules on record and nothing is open" {
  expect standing([rework], build_of(150, [old_jaws])) == :open
  expect standing([rework], build_of(150, [])) == :unsurveyed
  expect standing([rework], build_of(150, [new_jaws])) == :clear
}

test "a bulletin is checked on site if an unrecorded station could open it, or rule it out" {
  combined = Bulletin { ..rework, together_with: [new_drive.id], unless: [curtain.id] }
  (fitted, unrecorded_types, verdict) = each<(List<ModuleType>, List<ModuleType>, Verdict)>(
    ([new_drive], [old_jaws, new_jaws], :check_on_site),
    ([old_jaws], [old_drive, new_drive], :check_on_site),
    ([old_jaws, new_drive], [curtain], :check_on_site),
    ([old_drive], [old_jaws, new_jaws], :exempt(:lacks(new_drive.id))),
    ([curtain], [old_jaws, new_drive], :exempt(:has(curtain.id))),
  )

  expect judge(combined, Build { ..build_of(each<Serial?>(150, none), fitted), unrecorded_types })
    == verdict
  expect judge(combined, Build { ..build_of(200, fitted), unrecorded_types })
    == :exempt(:other_serial)
}

test "a station on which no bulletin hangs doesn't keep a machine from being clear" {
  (serial, fitted, answer) = each<(Serial?, ModuleType, Standing)>(
    (150, new_jaws, :clear),
    (150, old_jaws, :open),
    (none, new_jaws, :check_on_site),
  )

  expect standing([rework], Build { ..build_of(serial, [fitted]), unrecorded_types: [curtain] })
    == answer
}

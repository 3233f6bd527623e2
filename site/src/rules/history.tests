import ./fixtures { build_of, bulletin_for, hundreds, new_jaws, old_drive, old_jaws }

const bulletins = [
  bulletin_for(1, new_jaws, :modify),
  Bulletin { ..bulletin_for(2, old_jaws, :swap(new_jaws.id)), serials: [hundreds] },
  bulletin_for(3, old_drive, :modify),
]

fn labels(before: Build, after: Build) -> List<Text> {
  shifts_between(before, after, bulletins).map(shift => shift.label())
}

test "a swap closes one bulletin, opens another and leaves a third alone" {
  (before, after) = (build_of(150, [old_jaws, old_drive]), build_of(150, [new_jaws, old_drive]))
  expect labels(before, after) == ["Closes SB-2", "Opens SB-1"]
}

test "reading the nameplate settles a doubt either way" {
  unknown = build_of(none, [old_jaws])
  expect labels(unknown, build_of(150, [old_jaws])) == ["Opens SB-2"]
  expect labels(unknown, build_of(200, [old_jaws])) == ["Closes SB-2"]
  expect labels(build_of(200, [old_jaws]), unknown) == ["Check on site: SB-2"]
}

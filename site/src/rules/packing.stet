// The combined parts list for a trip.
import ./catalog { Kit, parts_in }
import ./ids { KitId, PartId }
import ./jobs { Call, Job, Need }

// One kit to be taken for one job.
pub data Pick { job: Job, kit: KitId }

spec fn asks_for(call: Call, pick: Pick) -> Bool {
  call.job() == pick.job and call.bulletin.kits.has(pick.kit)
}

// A pick is a key, so a kit is counted once for a job, however many bulletins call for it.
pub fn picks_for(calls: [Call]) -> Map<Pick, Need> {
  // No kit is left behind, or listed as less sure than a bulletin says.
  claim every call in calls {
    every kit in call.bulletin.kits {
      result.get(Pick { job: call.job(), kit }) is some(need) and not call.need.is_surer_than(need)
    }
  }

  // Nothing is packed that no bulletin asked for.
  claim every pick, need in result {
    any call in calls { asks_for(call, pick) and call.need == need }
  }

  var picks = Map<Pick, Need>()
  for call in calls {
    for kit in call.bulletin.kits {
      pick = Pick { job: call.job(), kit }
      if picks.get(pick) is some(need) and need.is_surer_than(call.need) { continue }
      picks[pick] = call.need
    }
  }

  picks
}

// How many of something to take, by how sure it is that they'll be needed.
pub data Tally { due: Int = 0, if_confirmed: Int = 0, follow_up: Int = 0 }

pub fn Tally.total(self) -> Int {
  claim result == @due + @if_confirmed + @follow_up

  @due + @if_confirmed + @follow_up
}

fn Tally.add(edit self, need: Need, count: Int) {
  match need {
    :due => @due += count
    :if_confirmed => @if_confirmed += count
    :follow_up => @follow_up += count
  }
}

// How many of a kit belong in one column.
pub spec fn kits_needed(picks: Map<Pick, Need>, kit: KitId, need: Need) -> Int {
  picks.entry_list().count(it => it.key.kit == kit and it.value == need)
}

pub fn count_kit(picks: Map<Pick, Need>, kit: KitId) -> Tally {
  // There's one kit for each job that needs it.
  claim result.total() == picks.keys().count(pick => pick.kit == kit)
  claim result.due == kits_needed(picks, kit, :due)
  claim result.if_confirmed == kits_needed(picks, kit, :if_confirmed)
  claim result.follow_up == kits_needed(picks, kit, :follow_up)

  var tally = Tally {}
  for pick, need in picks {
    if pick.kit == kit { tally.add(need, 1) }
  }

  tally
}

// How many of a part belong in one column.
pub spec fn parts_needed(
  picks: Map<Pick, Need>,
  kits: Map<KitId, Kit>,
  part: PartId,
  need: Need,
) -> Int {
  picks.entry_list().sum(it => if it.value == need and kits.get(it.key.kit) is some(kit) {
    parts_in(kit, part)
  } else {
    0
  })
}

pub fn count_part(picks: Map<Pick, Need>, kits: Map<KitId, Kit>, part: PartId) -> Tally {
  require every pick, _ in picks { kits.has(pick.kit) }
  claim result.total() == picks.keys().sum(pick => kits[pick.kit].quantity_of(part))
  claim result.due == parts_needed(picks, kits, part, :due)
  claim result.if_confirmed == parts_needed(picks, kits, part, :if_confirmed)
  claim result.follow_up == parts_needed(picks, kits, part, :follow_up)

  var tally = Tally {}
  for pick, need in picks { tally.add(need, kits[pick.kit].quantity_of(part)) }

  tally
}

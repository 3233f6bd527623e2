// What a follow-up is: a bulletin that an engineer could meet on a machine, as one swap opens the
// next. None of this runs. It's what the rest of this folder is proved against.
import ../bulletin { Bulletin, Serial }
import ../inventory { Module }
import ../verdict { Build, judge }

// Whether making the planned swaps, with new modules, could turn `modules` into `future`.
pub spec fn is_outcome(future: [Module], planned: [Bulletin], modules: [Module]) -> Bool {
  future.size == modules.size
    and every at in 0..modules.size { is_successor(future[at], planned, modules[at]) }
}

pub spec fn is_successor(next: Module, planned: [Bulletin], module: Module) -> Bool {
  if any it in planned { it.target == module.type_id and it.remedy != :modify } {
    next == Module { ..module, type_id: next.type_id, modifications: [] } and any it in planned {
      it.target == module.type_id and it.remedy == :swap(next.type_id)
    }
  } else {
    next == module
  }
}

// Whether a bulletin is open, or could be once the open swaps are made, then theirs, and so on.
pub spec fn comes_up(bulletin: Bulletin, build: Build, waiting: [Bulletin]) -> Bool {
  decreases waiting.size

  // Nobody packs for a bulletin that's withdrawn, or meant for other machines.
  claim if result {
    waiting.has(bulletin)
      and not bulletin.is_withdrawn
      and bulletin.covers_model(build.model)
      and if build.serial is some(serial) { bulletin.covers_serial(serial) }
  }

  open = waiting.filter(it => judge(it, build) == :open)
  rest = waiting.filter(it => judge(it, build) != :open)
  if open.has(bulletin) { return true }
  if open.all(it => it.remedy == :modify) { return false }
  any modules: List<Module> {
    is_outcome(modules, open, build.modules)
      and comes_up(bulletin, Build { ..build, modules }, rest)
  }
}

// The same, for something that the nameplate could show and the unrecorded stations could hold.
pub spec fn could_come_up(bulletin: Bulletin, build: Build, bulletins: [Bulletin]) -> Bool {
  any serial: Serial {
    any modules: List<Module> {
      build.could_have(serial, modules)
        and comes_up(bulletin, build.found_with(serial, modules), bulletins)
    }
  }
}

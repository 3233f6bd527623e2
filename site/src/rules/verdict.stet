// Works out which bulletins apply to a machine. No answer is ever stored, so none can be out of
// date after a swap.
import ./bulletin { Bulletin, Serial }
import ./catalog { ModuleType, Station }
import ./ids { ModelId, TypeId }
import ./inventory { Modification, Module }

// All that a bulletin can ask about a machine. `unrecorded_types` are those that its unrecorded
// stations could hold.
pub data Build {
  model: ModelId,
  serial: Serial?,
  modules: List<Module>,
  unrecorded_types: List<ModuleType>,
}

pub fn Build.has(self, type_id: TypeId) -> Bool {
  claim result == any module in @modules { module.type_id == type_id }

  @modules.any(module => module.type_id == type_id)
}

pub fn Build.could_hide(self, type_id: TypeId) -> Bool {
  claim result == any it in @unrecorded_types { it.id == type_id }

  @unrecorded_types.any(it => it.id == type_id)
}

// Whether the machine could turn out to have this serial number and these modules: those on record,
// and then any others that its unrecorded stations could hold, whatever has been done to them.
pub spec fn Build.could_have(self, serial: Serial, modules: [Module]) -> Bool {
  (@serial is none or @serial == serial)
    and modules.size >= @modules.size
    and (every at in 0..@modules.size { modules[at] == @modules[at] })
    and (every at in @modules.size..modules.size { @could_hide(modules[at].type_id) })
}

// The machine once everything about it is known.
pub spec fn Build.found_with(self, serial: Serial, modules: List<Module>) -> Build {
  Build { model: @model, serial, modules, unrecorded_types: [] }
}

// Whether the bulletin is in force, and could be meant for this model and serial number.
pub fn Build.is_covered_by(self, bulletin: Bulletin) -> Bool {
  not bulletin.is_withdrawn
    and bulletin.covers_model(@model)
    and not (@serial is some(serial) and not bulletin.covers_serial(serial))
}

// Why a bulletin doesn't apply.
pub type Exemption = withdrawn | other_model | other_serial | lacks(TypeId) | has(TypeId)

pub type Verdict = open | check_on_site | done | exempt(Exemption)

pub fn Verdict.is_outstanding(self) -> Bool {
  claim result == (self is not (:done | :exempt(_)))

  self is :open | :check_on_site
}

// Whether the machine would need the work if its serial number were in range, and its unrecorded
// stations held what the bulletin asks for.
pub spec fn needs_work(bulletin: Bulletin, build: Build) -> Bool {
  not bulletin.is_withdrawn
    and (bulletin.models.is_empty() or bulletin.models.has(build.model))
    and (build.could_hide(bulletin.target) or any module in build.modules {
      module.type_id == bulletin.target
        and if bulletin.remedy == :modify {
          every made in module.modifications { made.bulletin != bulletin.id }
        }
    })
    and (every type_id in bulletin.together_with {
      build.has(type_id) or build.could_hide(type_id)
    })
    and (every type_id in bulletin.unless { not build.has(type_id) })
}

spec fn is_true_reason(reason: Exemption, bulletin: Bulletin, build: Build) -> Bool {
  match reason {
    :withdrawn => bulletin.is_withdrawn
    :other_model => not bulletin.models.is_empty() and not bulletin.models.has(build.model)
    :other_serial => build.serial is some(serial) and not bulletin.covers_serial(serial)
    :lacks(id) => (id == bulletin.target or bulletin.together_with.has(id))
      and not build.has(id)
      and not build.could_hide(id)
    :has(id) => bulletin.unless.has(id) and build.has(id)
  }
}

spec fn is_carried_out(bulletin: Bulletin, build: Build) -> Bool {
  match bulletin.remedy {
    :swap(replacement) => build.has(replacement) and not build.has(bulletin.target)
    :modify => any module in build.modules {
      module.type_id == bulletin.target and module.is_modified_for(bulletin.id)
    }
  }
}

pub fn judge(bulletin: Bulletin, build: Build) -> Verdict {
  spec may_be_in_range = if build.serial is some(serial) { bulletin.covers_serial(serial) }
  spec is_in_doubt = (build.serial is none and not bulletin.serials.is_empty())
    or any it in build.unrecorded_types { bulletin.names(it.id) }

  claim (result == :open) == (needs_work(bulletin, build) and may_be_in_range and not is_in_doubt)
  claim (result == :check_on_site)
    == (needs_work(bulletin, build) and may_be_in_range and is_in_doubt)
  claim if result == :done { is_carried_out(bulletin, build) }
  claim if result is :exempt(reason) { is_true_reason(reason, bulletin, build) }

  if bulletin.is_withdrawn { return :exempt(:withdrawn) }
  if not bulletin.covers_model(build.model) { return :exempt(:other_model) }
  if build.serial is some(serial) and not bulletin.covers_serial(serial) {
    return :exempt(:other_serial)
  }

  is_untreated = build.has_untreated_target(bulletin) or build.could_hide(bulletin.target)
  if not is_untreated and build.has(bulletin.target) { return :done }
  if not is_untreated and not build.has_replacement(bulletin) {
    return :exempt(:lacks(bulletin.target))
  }

  if bulletin.together_with.first_where(it => not build.has(it) and not build.could_hide(it))
      is some(missing) {
    return :exempt(:lacks(missing))
  }

  if bulletin.unless.first_where(it => build.has(it)) is some(fitted) {
    return :exempt(:has(fitted))
  }

  if not is_untreated { return :done }
  if build.unrecorded_types.any(it => bulletin.names(it.id)) { return :check_on_site }
  if build.has_serial_to_check(bulletin) { :check_on_site } else { :open }
}

pub fn Build.has_serial_to_check(self, bulletin: Bulletin) -> Bool {
  @serial is none and not bulletin.serials.is_empty()
}

// If a bulletin is revised to call for a swap, the modification that it once asked for won't do.
pub fn Build.has_untreated_target(self, bulletin: Bulletin) -> Bool {
  if bulletin.remedy is :swap(_) { return @has(bulletin.target) }
  @modules.any(it => it.type_id == bulletin.target and not it.is_modified_for(bulletin.id))
}

fn Build.has_replacement(self, bulletin: Bulletin) -> Bool {
  bulletin.remedy is :swap(replacement) and @has(replacement)
}

// The unrecorded stations that a bulletin hangs on. The one that it works on comes first.
pub fn Build.stations_to_check(self, bulletin: Bulletin) -> List<Station> {
  claim every station: Station {
    result.has(station)
      == (judge(bulletin, self) == :check_on_site
        and any it in @unrecorded_types { it.station == station and bulletin.names(it.id) })
  }

  if judge(bulletin, self) != :check_on_site { return [] }
  named = @unrecorded_types.filter(it => bulletin.names(it.id))
  worked_on = named.first_where(it => it.id == bulletin.target)?.station
  Station.all
    .filter(station => named.any(it => it.station == station))
    .sorted_by(it => it != worked_on)
}

// The modification that does what the bulletin asks for today, and the module that has it.
pub fn Build.modification_for(self, bulletin: Bulletin) -> (Module, Modification)? {
  claim (result is not none) == (bulletin.remedy == :modify and is_carried_out(bulletin, self))
  claim if result is some((module, made)) {
    @modules.has(module)
      and module.type_id == bulletin.target
      and module.modifications.has(made)
      and made.bulletin == bulletin.id
  }

  if bulletin.remedy != :modify { return none }
  for module in @modules {
    if module.type_id != bulletin.target { continue }
    if module.modifications.first_where(it => it.bulletin == bulletin.id) is some(made) {
      return (module, made)
    }
  }

  none
}

// The answer for a whole machine. One with nothing to check and no modules on record is
// `unsurveyed`, since calling it clear would mislead.
pub table Standing | label: Str {
  open             | "Work due"
  check_on_site    | "Check on site"
  unsurveyed       | "No modules recorded"
  clear            | "Clear"
}

pub fn standing(bulletins: [Bulletin], build: Build) -> Standing {
  spec is_in_doubt = build.serial is none
    or any it in bulletins { judge(it, build) == :check_on_site }
  claim (result == :check_on_site) == is_in_doubt
  claim (result == :unsurveyed) == (not is_in_doubt and build.modules.is_empty())
  claim (result == :clear)
    == (build.serial is not none
      and not build.modules.is_empty()
      and every bulletin in bulletins { not judge(bulletin, build).is_outstanding() })

  if build.serial is none { return :check_on_site }
  verdicts = bulletins.map(bulletin => judge(bulletin, build))
  if verdicts.has(:check_on_site) { return :check_on_site }
  if build.modules.is_empty() { return :unsurveyed }
  if verdicts.has(:open) { :open } else { :clear }
}

// Whatever the nameplate turns out to say, the engineer was warned of the work before the trip.
pub proof fn an_unknown_serial_hides_no_work(bulletin: Bulletin, build: Build, found: Serial) {
  claim if judge(bulletin, Build { ..build, serial: found }).is_outstanding() {
    judge(bulletin, Build { ..build, serial: none }).is_outstanding()
  }
}

// Whatever the unrecorded stations turn out to hold, the engineer was warned of the work, and what
// was called open still is.
pub proof fn an_unrecorded_station_hides_no_work(
  bulletin: Bulletin,
  build: Build,
  serial: Serial,
  modules: List<Module>,
) {
  require build.could_have(serial, modules)

  spec found = build.found_with(serial, modules)
  claim if judge(bulletin, found) == :open { judge(bulletin, build).is_outstanding() }
  claim if judge(bulletin, build) == :open { judge(bulletin, found) == :open }
}

// On whichever machine a modified module ends up, nobody is sent to modify it again.
pub proof fn no_modification_is_asked_for_twice(bulletin: Bulletin, build: Build) {
  require bulletin.remedy == :modify and not build.could_hide(bulletin.target)

  spec targets = build.modules.filter(module => module.type_id == bulletin.target)
  claim if every module in targets { module.is_modified_for(bulletin.id) } {
    not judge(bulletin, build).is_outstanding()
  }
}

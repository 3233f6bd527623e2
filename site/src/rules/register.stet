// Everything that's saved, and the questions that the page asks of it.
import json { Json }
import unicode
import ./bulletin { Bulletin, Serial }
import ./catalog { Kit, Model, ModuleType, Part, Station }
import ./decision { Decision }
import ./history { Entry }
import ./ids { BulletinId, CustomerId, KitId, MachineId, ModelId, PartId, SiteId, TypeId }
import ./inventory { Inventory, Module }
import ./verdict { Build }

pub data Customer is Json { key id: CustomerId, name: Text }

pub data Site is Json {
  key id: SiteId,
  customer: CustomerId,
  name: Text,
  address: Text = "",
  notes: Text = "",
}

pub data Machine is Json {
  key id: MachineId,
  site: SiteId,
  name: Text,
  model: ModelId,
  serial: Serial?,
}

pub data Register is Json {
  customers: Map<CustomerId, Customer> = Map(),
  sites: Map<SiteId, Site> = Map(),
  machines: Map<MachineId, Machine> = Map(),
  bulletins: Map<BulletinId, Bulletin> = Map(),
  models: Map<ModelId, Model> = Map(),
  types: Map<TypeId, ModuleType> = Map(),
  kits: Map<KitId, Kit> = Map(),
  parts: Map<PartId, Part> = Map(),
  // This has no default, so that some unrelated JSON file can't pass for an empty register.
  inventory: Inventory,
  // Each station that somebody has seen with no module, even if it has been given one since.
  seen_empty: Set<(MachineId, Station)> = Set(),
  decisions: Map<(MachineId, BulletinId), Decision> = Map(),
  history: List<Entry> = [],
  next_id: Int = 1,
}

pub fn Register.new() -> Register { Register { inventory: Inventory() } }

pub fn Register.build_of(self, machine: Machine) -> Build {
  claim result.serial == machine.serial and result.model == machine.model
  claim every module in result.modules { module.machine == machine.id }
  claim every module in result.modules { @inventory.modules.get(module.id) == module }
  claim every _, module in @inventory.modules {
    if module.machine == machine.id { result.modules.has(module) }
  }

  claim every it: ModuleType {
    result.unrecorded_types.has(it)
      == (@types.values().has(it) and not @is_recorded(machine.id, it.station))
  }

  modules = @inventory.fitted_to(machine.id)
  stations = @unrecorded_stations(machine.id, modules)
  unrecorded_types = @types.values().filter(it => stations.has(it.station))
  Build { model: machine.model, serial: machine.serial, modules, unrecorded_types }
}

pub fn Register.module_at(self, machine: MachineId, station: Station) -> Module? {
  claim if result is some(it) {
    @inventory.modules.get(it.id) == it and it.is_at(machine, station)
  }

  claim every _, it in @inventory.modules {
    if it.is_at(machine, station) { result == it }
  }

  @inventory.fitted_to(machine).first_where(module => module.station == station)
}

// Whether the station is known to hold a module, or known to be empty.
pub fn Register.is_recorded(self, machine: MachineId, station: Station) -> Bool {
  claim result
    == (@seen_empty.has((machine, station))
      or any _, it in @inventory.modules { it.is_at(machine, station) })

  @seen_empty.has((machine, station)) or @module_at(machine, station) is not none
}

// `fitted` are the machine's modules, which would be slow to find again.
pub fn Register.unrecorded_stations(self, machine: MachineId, fitted: [Module]) -> List<Station> {
  claim every station: Station {
    result.has(station)
      == not (@seen_empty.has((machine, station)) or any it in fitted { it.station == station })
  }

  Station.all.filter(
    station => fitted.all(it => it.station != station) and not @seen_empty.has((machine, station))
  )
}

pub fn Register.customer_of(self, machine: MachineId) -> CustomerId? {
  claim if @machines.get(machine) is some(it) and @sites.get(it.site) is some(site) {
    result == site.customer
  }

  @sites.get((try @machines.get(machine)).site)?.customer
}

pub fn Register.bulletins_by_urgency(self) -> List<Bulletin> {
  claim is_permutation(result, @bulletins.values())

  @bulletins.values().sorted_by(bulletin => (Int(bulletin.urgency), bulletin.number[..]))
}

// What to call each site. One that shares its name with another is given its customer's too.
pub fn Register.site_names(self) -> Map<SiteId, Text> {
  var uses = Map<Text, Int>()
  for _, site in @sites { uses.get_or_insert(unicode.name_key(site.name), 0) += 1 }

  Map.of(@sites.values(), site => {
    is_shared = uses[unicode.name_key(site.name)] > 1
    (site.id, if is_shared { "{site.name} ({@customers[site.customer].name})" } else { site.name })
  })
}

pub fn Machine.full_name(self, site_names: Map<SiteId, Text>) -> Text {
  "{@name} at {site_names[@site]}"
}

// How records refer to each other. No register is saved or loaded unless it `is_sound`, so the rest
// of the page can follow an id without testing it.
import ./ids { BulletinId, CustomerId, KitId, MachineId, ModelId, ModuleId, PartId, SiteId, TypeId }
import ./bulletin { Bulletin }
import ./inventory { Module }
import ./register { Register }

// Any one record.
pub type Ref =
  | customer(CustomerId)
  | site(SiteId)
  | machine(MachineId)
  | module(ModuleId)
  | bulletin(BulletinId)
  | model(ModelId)
  | module_type(TypeId)
  | kit(KitId)
  | part(PartId)

// What people call the record, or none if it isn't there.
pub fn Ref.name_in(self, register: Register) -> Text? {
  claim (result is not none) == @is_in(register)

  match self {
    :customer(id) => register.customers.get(id)?.name
    :site(id) => register.sites.get(id).map(site => register.site_names()[site.id])
    :machine(id) => register.machines.get(id)?.name
    :module(id) => register.inventory.modules.get(id)?.tag()
    :bulletin(id) => register.bulletins.get(id)?.number
    :model(id) => register.models.get(id)?.code
    :module_type(id) => register.types.get(id)?.code
    :kit(id) => register.kits.get(id)?.number
    :part(id) => register.parts.get(id)?.number
  }
}

// A record that refers to this one, and so stops it from being deleted.
pub fn Ref.user_in(self, register: Register) -> Ref? {
  if self is :module(id) and register.inventory.modules.get(id)?.machine is some(machine) {
    return :machine(machine)
  }

  links(register).first_where(link => link.needs.has(self))?.owner
}

data Link { owner: Ref, needs: List<Ref> }

fn links(register: Register) -> List<Link> {
  register.sites.map((id, site) => Link { owner: :site(id), needs: [:customer(site.customer)] })
    + register.machines.map((id, it) => Link {
      owner: :machine(id),
      needs: [:site(it.site), :model(it.model)],
    })
    + register.bulletins.map((id, it) => Link { owner: :bulletin(id), needs: bulletin_needs(it) })
    + register.inventory.modules.map((id, it) => Link {
      owner: :module(id),
      needs: module_needs(it),
    })
    + register.kits.map((id, kit) => Link {
      owner: :kit(id),
      needs: kit.lines.map(line => Ref.part(line.part)),
    })
}

fn bulletin_needs(bulletin: Bulletin) -> List<Ref> {
  claim result.has(:module_type(bulletin.target))
  claim every id in bulletin.together_with { result.has(:module_type(id)) }
  claim every id in bulletin.unless { result.has(:module_type(id)) }
  claim if bulletin.remedy is :swap(id) { result.has(:module_type(id)) }
  claim every id in bulletin.models { result.has(:model(id)) }
  claim every id in bulletin.kits { result.has(:kit(id)) }

  var types = bulletin.together_with + bulletin.unless + [bulletin.target]
  if bulletin.remedy is :swap(replacement) { types.push(replacement) }
  types.map(id => Ref.module_type(id))
    + bulletin.models.map(id => Ref.model(id))
    + bulletin.kits.map(id => Ref.kit(id))
}

fn module_needs(module: Module) -> List<Ref> {
  claim result.has(:module_type(module.type_id))
  claim if module.machine is some(id) { result.has(:machine(id)) }
  claim every made in module.modifications { result.has(:bulletin(made.bulletin)) }

  var needs = module.modifications.map(made => Ref.bulletin(made.bulletin))
  needs.push(:module_type(module.type_id))
  if module.machine is some(machine) { needs.push(:machine(machine)) }
  needs
}

pub fn Ref.is_in(self, register: Register) -> Bool {
  match self {
    :customer(id) => register.customers.has(id)
    :site(id) => register.sites.has(id)
    :machine(id) => register.machines.has(id)
    :module(id) => register.inventory.modules.has(id)
    :bulletin(id) => register.bulletins.has(id)
    :model(id) => register.models.has(id)
    :module_type(id) => register.types.has(id)
    :kit(id) => register.kits.has(id)
    :part(id) => register.parts.has(id)
  }
}

// No record refers to a missing one.
pub spec fn is_whole(register: Register) -> Bool {
  (every _, site in register.sites { register.customers.has(site.customer) })
    and (every _, machine in register.machines {
      register.sites.has(machine.site) and register.models.has(machine.model)
    })
    and (every _, bulletin in register.bulletins {
      register.types.has(bulletin.target)
        and (every id in bulletin.together_with { register.types.has(id) })
        and (every id in bulletin.unless { register.types.has(id) })
        and (if bulletin.remedy is :swap(id) { register.types.has(id) })
        and (every id in bulletin.models { register.models.has(id) })
        and (every id in bulletin.kits { register.kits.has(id) })
    })
    and (every _, module in register.inventory.modules {
      register.types.get(module.type_id)?.station == module.station
        and (if module.machine is some(id) { register.machines.has(id) })
        and (every made in module.modifications { register.bulletins.has(made.bulletin) })
    })
    and (every _, kit in register.kits {
      every line in kit.lines { register.parts.has(line.part) }
    })
    and (every place in register.seen_empty { register.machines.has(place.0) })
}

// A form gives a new record the id `next_id`, so that mustn't be any old record's, now or later.
pub proof fn a_new_record_overwrites_none(register: Register, id: Int) {
  require is_sound(register) and id >= register.next_id
  claim not register.customers.has(CustomerId(id))
    and not register.sites.has(SiteId(id))
    and not register.machines.has(MachineId(id))
    and not register.bulletins.has(BulletinId(id))
    and not register.models.has(ModelId(id))
    and not register.types.has(TypeId(id))
    and not register.kits.has(KitId(id))
    and not register.parts.has(PartId(id))
}

// An edited record is saved under the id that it holds, so that has to be where it was found.
pub spec fn is_filed_by_id(register: Register) -> Bool {
  (every id, it in register.customers { it.id == id })
    and (every id, it in register.sites { it.id == id })
    and (every id, it in register.machines { it.id == id })
    and (every id, it in register.bulletins { it.id == id })
    and (every id, it in register.models { it.id == id })
    and (every id, it in register.types { it.id == id })
    and (every id, it in register.kits { it.id == id })
    and (every id, it in register.parts { it.id == id })
}

pub fn is_sound(register: Register) -> Bool {
  claim if result { is_whole(register) and is_filed_by_id(register) }

  // Refusing a good register would lock its owner out at the next load.
  claim if is_whole(register) and has_proper_ids(register) { result }

  links(register).all(link => link.needs.all(ref => ref.is_in(register)))
    and register.inventory.modules.all((_, it) => register.types[it.type_id].station == it.station)
    and register.seen_empty.all(((machine, _)) => register.machines.has(machine))
    and has_proper_ids(register)
}

// Each record is filed under its own id, which no new record will be given.
fn has_proper_ids(register: Register) -> Bool {
  next = register.next_id
  register.customers.all((id, it) => it.id == id and Int(id) < next)
    and register.sites.all((id, it) => it.id == id and Int(id) < next)
    and register.machines.all((id, it) => it.id == id and Int(id) < next)
    and register.bulletins.all((id, it) => it.id == id and Int(id) < next)
    and register.models.all((id, it) => it.id == id and Int(id) < next)
    and register.types.all((id, it) => it.id == id and Int(id) < next)
    and register.kits.all((id, it) => it.id == id and Int(id) < next)
    and register.parts.all((id, it) => it.id == id and Int(id) < next)
}

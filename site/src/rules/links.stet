// How records refer to each other. No register is saved or loaded unless it `is_sound`, so the rest
// of the page can follow an id without testing it.
import ./ids { BulletinId, CustomerId, KitId, MachineId, ModelId, ModuleId, PartId, SiteId, TypeId }
import ./bulletin { Bulletin }
import ./inventory { Module }
import ./register { Register }

// Any one record.
pub type Ref =
  | customer(CustomerId)
  | site(SiteId)
  | machine(MachineId)
  | module(ModuleId)
  | bulletin(BulletinId)
  | model(ModelId)
  | module_type(TypeId)
  | kit(KitId)
  | part(PartId)

// What people call the record, or none if it isn't there.
pub fn Ref.name_in(self, register: Register) -> Text? {
  match self {
    :customer(id) => register.customers.get(id)?.name
    :site(id) => register.sites.get(id)?.name
    :machine(id) => register.machines.get(id)?.name
    :module(id) => register.inventory.modules.get(id)?.tag()
    :bulletin(id) => register.bulletins.get(id)?.number
    :model(id) => register.models.get(id)?.code
    :module_type(id) => register.types.get(id)?.code
    :kit(id) => register.kits.get(id)?.number
    :part(id) => register.parts.get(id)?.number
  }
}

// A record that refers to this one, and so stops it from being deleted.
pub fn Ref.user_in(self, register: Register) -> Ref? {
  if self is :module(id) and register.inventory.modules.get(id)?.machine is some(machine) {
    return :machine(machine)
  }

  links(register).first_where(link => link.needs.has(self))?.owner
}

data Link { owner: Ref, needs: List<Ref> }

fn links(register: Register) -> List<Link> {
  register.sites.map((id, site) => Link { owner: :site(id), needs: [:customer(site.customer)] })
    + register.machines.map((id, it) => Link {
      owner: :machine(id),
      needs: [:site(it.site), :model(it.model)],
    })
    + register.bulletins.map((id, it) => Link { owner: :bulletin(id), needs: bulletin_needs(it) })
    + register.inventory.modules.map((id, it) => Link {
      owner: :module(id),
      needs: module_needs(it),
    })
    + register.kits.map((id, kit) => Link {
      owner: :kit(id),
      needs: kit.lines.map(line => Ref.part(line.part)),
    })
}

fn bulletin_needs(bulletin: Bulletin) -> List<Ref> {
  var types = bulletin.together_with + bulletin.unless + [bulletin.target]
  if bulletin.remedy is :swap(replacement) { types.push(replacement) }
  types.map(id => Ref.module_type(id))
    + bulletin.models.map(id => Ref.model(id))
    + bulletin.kits.map(id => Ref.kit(id))
}

fn module_needs(module: Module) -> List<Ref> {
  var needs = module.modifications.map(made => Ref.bulletin(made.bulletin))
  needs.push(:module_type(module.type_id))
  if module.machine is some(machine) { needs.push(:machine(machine)) }
  needs
}

pub fn is_sound(register: Register) -> Bool {
  links(register).all(link => link.needs.all(ref => ref.name_in(register) is not none))
    and register.inventory.modules.all((_, it) => register.types[it.type_id].station == it.station)
    and has_proper_ids(register)
}

// Each record is filed under its own id, which no new record will be given.
fn has_proper_ids(register: Register) -> Bool {
  next = register.next_id
  register.customers.all((id, it) => it.id == id and Int(id) < next)
    and register.sites.all((id, it) => it.id == id and Int(id) < next)
    and register.machines.all((id, it) => it.id == id and Int(id) < next)
    and register.bulletins.all((id, it) => it.id == id and Int(id) < next)
    and register.models.all((id, it) => it.id == id and Int(id) < next)
    and register.types.all((id, it) => it.id == id and Int(id) < next)
    and register.kits.all((id, it) => it.id == id and Int(id) < next)
    and register.parts.all((id, it) => it.id == id and Int(id) < next)
}

// Which form is open. There's at most one, and any screen can ask for it.
import router
import ../backup { RestoreForm }
import ../rules/bulletin { Bulletin }
import ../rules/catalog { Kit, Model, ModuleType, Part, Station }
import ../rules/ids { BulletinId, MachineId, ModuleId, SiteId, TypeId }
import ../rules/inventory { Module }
import ../rules/register { Customer, Machine, Site }
import ./bulletin_form { BulletinForm }
import ./catalog_forms { KitForm, ModelForm, PartForm, TypeForm }
import ./customers { CustomerForm, SiteForm }
import ./finding { FindingForm }
import ./machines { MachineForm, SerialForm }
import ./module_forms { ScrapForm, SpareForm, StrikeOutForm }
import ./swap { SwapForm }
import ./work { ModificationForm }

// A form that's given none for its record adds a new one.
pub type Form =
  | swap(MachineId, Station, suggested: TypeId?)
  | finding(MachineId, Station)
  | modification(ModuleId, BulletinId)
  | strike_out(ModuleId, BulletinId)
  | spare
  | scrap(Module)
  | serial(MachineId)
  | customer(Customer?)
  | site(Site?)
  | machine(Machine?, SiteId?)
  | bulletin(Bulletin?)
  | model(Model?)
  | module_type(ModuleType?)
  | part(Part?)
  | kit(Kit?)
  | restore

var open: Form? = none

pub fn show(form: Form) { @open = form }
pub fn close() { @open = none }

task close_on_leaving {
  restart on router.url

  close()
}

pub view OpenForm() {
  form = @open else return

  match form {
    :swap(machine, station, suggested) => <SwapForm
      machine={machine}
      station={station}
      suggested={suggested}
    />
    :finding(machine, station) => <FindingForm machine={machine} station={station}/>
    :modification(module, bulletin) => <ModificationForm module={module} bulletin={bulletin}/>
    :strike_out(module, bulletin) => <StrikeOutForm module={module} bulletin={bulletin}/>
    :spare => <SpareForm/>
    :scrap(module) => <ScrapForm module={module}/>
    :serial(id) => <SerialForm id={id}/>
    :customer(saved) => <CustomerForm key={saved?.id} saved={saved}/>
    :site(saved) => <SiteForm key={saved?.id} saved={saved}/>
    :machine(saved, site) => <MachineForm key={saved?.id} saved={saved} at_site={site}/>
    :bulletin(saved) => <BulletinForm key={saved?.id} saved={saved}/>
    :model(saved) => <ModelForm key={saved?.id} saved={saved}/>
    :module_type(saved) => <TypeForm key={saved?.id} saved={saved}/>
    :part(saved) => <PartForm key={saved?.id} saved={saved}/>
    :kit(saved) => <KitForm key={saved?.id} saved={saved}/>
    :restore => <RestoreForm/>
  }
}

// Which form is open. There's at most one, and any screen can ask for it.
import router
import widgets/dialog
import ../backup { RestoreForm }
import ../rules/bulletin { Bulletin }
import ../rules/catalog { Kit, Model, ModuleType, Part, Station }
import ../rules/ids { BulletinId, MachineId, ModuleId, SiteId, TypeId }
import ../rules/inventory { Module }
import ../rules/jobs { Job }
import ../rules/register { Customer, Machine, Register, Site }
import ../store
import ./bulletin_form { BulletinForm }
import ./catalog_forms { KitForm, ModelForm, PartForm, TypeForm }
import ./customers { CustomerForm, SiteForm }
import ./deciding { DecisionForm }
import ./finding { FindingForm }
import ./machines { MachineForm, SerialForm }
import ./module_forms { ScrapForm, SpareForm, StrikeOutForm }
import ./swap { SwapForm }
import ./work { ModificationForm }

// A form that's given none for its record adds a new one.
pub type Form =
  | swap(MachineId, Station, suggested: TypeId?)
  | finding(MachineId, Station)
  | modification(ModuleId, BulletinId)
  | strike_out(ModuleId, BulletinId)
  | decision(Job)
  | spare
  | scrap(Module)
  | serial(Machine)
  | customer(Customer?)
  | site(Site?)
  | machine(Machine?, SiteId?)
  | bulletin(Bulletin?)
  | model(Model?)
  | module_type(ModuleType?)
  | part(Part?)
  | kit(Kit?)
  | restore

const question = "Discard what you entered?"

var open: Form? = none
var is_touched = false

// The register as it was when the form opened. See rules/two_tabs.stet.
pub var seen = Register()

pub fn show(form: Form) { (@open, @is_touched, @seen) = (form, false, store.register) }
pub fn close() { (@open, @is_touched) = (none, false) }

// Notes that something was entered. The Editor hears its fields, but a button has to call this.
pub fn touch() { @is_touched = true }

fn may_discard() -> Bool {
  if not @is_touched { return true }
  await dialog.confirm(question, accept: "Discard", decline: "Keep editing", is_destructive: true)
}

pub action dismiss() {
  skip if running

  if await may_discard() { close() }
}

task close_on_leaving {
  restart on router.url

  close()
}

pub view OpenForm() {
  // This holds Back and Forward. Before a reload or a close, it has the browser ask.
  live leaving = router.hold_before_leaving(@is_touched, question)

  task ask_before_leaving {
    run while @leaving.is_held

    dismiss.stop()  // Escape may have asked already, and one question is enough.
    if await may_discard() { @leaving.go_on() } else { @leaving.cancel() }
  }

  form = @open else return

  match form {
    :swap(machine, station, suggested) => <SwapForm
      machine={machine}
      station={station}
      suggested={suggested}
    />
    :finding(machine, station) => <FindingForm machine={machine} station={station}/>
    :modification(module, bulletin) => <ModificationForm module={module} bulletin={bulletin}/>
    :strike_out(module, bulletin) => <StrikeOutForm module={module} bulletin={bulletin}/>
    :decision(job) => <DecisionForm job={job}/>
    :spare => <SpareForm/>
    :scrap(module) => <ScrapForm module={module}/>
    :serial(saved) => <SerialForm saved={saved}/>
    :customer(saved) => <CustomerForm key={saved?.id} saved={saved}/>
    :site(saved) => <SiteForm key={saved?.id} saved={saved}/>
    :machine(saved, site) => <MachineForm key={saved?.id} saved={saved} at_site={site}/>
    :bulletin(saved) => <BulletinForm key={saved?.id} saved={saved}/>
    :model(saved) => <ModelForm key={saved?.id} saved={saved}/>
    :module_type(saved) => <TypeForm key={saved?.id} saved={saved}/>
    :part(saved) => <PartForm key={saved?.id} saved={saved}/>
    :kit(saved) => <KitForm key={saved?.id} saved={saved}/>
    :restore => <RestoreForm/>
  }
}

// Which form is open. There's at most one, and any screen can ask for it.
import router
import ../rules/catalog { Station }
import ../rules/ids { BulletinId, MachineId, ModuleId, TypeId }
import ./swap { SwapForm }
import ./work { ModificationForm }

pub type Form = swap(MachineId, Station, suggested: TypeId?) | modification(ModuleId, BulletinId)

var open: Form? = none

pub fn show(form: Form) { @open = form }
pub fn close() { @open = none }

task close_on_leaving {
  restart on router.url

  close()
}

pub view OpenForm() {
  form = @open else return

  match form {
    :swap(machine, station, suggested) => <SwapForm
      machine={machine}
      station={station}
      suggested={suggested}
    />
    :modification(module, bulletin) => <ModificationForm module={module} bulletin={bulletin}/>
  }
}

// Recording work that was done, with a preview of what it does to the bulletins.
import time
import ../parts/labels { ShiftBadges }
import ../rules/bulletin { Bulletin }
import ../rules/changes { Change }
import ../rules/history { Entry }
import ../rules/ids { BulletinId, ModuleId }
import ../rules/register { Machine }
import ../rules/two_tabs { apply_since }
import ../rules/workshop { Operation }
import ../store
import ./editor { Editor }
import ./forms

// Opens the form for the work that an outstanding bulletin prescribes.
pub view RecordButton(machine: Machine, bulletin: Bulletin) {
  live station = store.register.types[bulletin.target].station

  fn open() {
    module = store.register.module_at(machine.id, @station) else return
    forms.show(match bulletin.remedy {
      :swap(replacement) => :swap(machine.id, @station, replacement)
      :modify => :modification(module.id, bulletin.id)
    })
  }

  <button class="small" aria-label="Record {bulletin.number} on {machine.name}" on.click={open()}>
    "Record"
  </button>
}

pub view ModificationForm(module: ModuleId, bulletin: BulletinId) {
  <WorkForm
    title="Record a modification"
    submit="Record modification"
    done="Modification recorded"
    operation={:modify(module, bulletin)}
  >
    if store.register.bulletins.get(bulletin) is some(notice) {
      <p><strong>"{notice.number}: {notice.title}. "</strong>{notice.details}</p>
    }
    <p class="muted">"It's recorded on the module, and goes with it to any other machine."</p>
  </WorkForm>
}

pub view WorkForm(title: Str, submit: Str, done: Str, operation: Operation?, children: view()) {
  var today = store.today()
  var day: time.Date? = store.today()
  live change = operation.map(it => Change.work(it))

  <Editor title={title} submit={submit} done={done} change={@change} day={@day}>
    children()
    <label>"Done on" <input type="date" required max="{@today}" value={edit @day}/></label>
    <div class="preview" aria-live="polite">
      for i, entry in preview(@change, @today) key i { <Effects entry={entry}/> }
    </div>
  </Editor>
}

// A change that would be refused has no preview. The reason is given if it's submitted.
fn preview(change: Change?, day: time.Date) -> List<Entry> {
  outcome = apply_since(forms.seen, store.register, change else return [], day) catch _ {
    return []
  }

  outcome.entries
}

view Effects(entry: Entry) {
  id = entry.machine else return

  <div>
    <strong>{store.register.machines[id].full_name(store.site_names)}</strong>
    if entry.shifts.is_empty() {
      <span class="muted">"No bulletin opens or closes."</span>
    } else {
      <ShiftBadges shifts={entry.shifts}/>
    }
  </div>
}

// One physical module: where it is, what has been done to it, and where it has been.
import locale
import ../forms/forms
import ../parts/labels { BulletinLine, NotFound }
import ../parts/timeline { Timeline }
import ../parts/wording
import ../rules/bulletin { Bulletin }
import ../rules/ids { ModuleId }
import ../rules/inventory { Module }
import ../shell { Shell }
import ../store

view ModuleScreen(id: Int) at "/modules/{id}" in Shell {
  if store.register.inventory.modules.get(ModuleId(id)) is some(module) {
    <title>"{module.tag()} · Retrofit Register"</title>
    <Heading module={module}/>
    <div class="columns">
      <Modifications module={module}/>
      <Timeline entries={store.register.history.filter(entry => entry.modules.has(module.id))}/>
    </div>
  } else {
    <NotFound what="module"/>
  }
}

view Heading(module: Module) {
  <header>
    <hgroup>
      <h1>"{module.tag()}: {wording.type_name(module.type_id)}"</h1>
      <p>
        if module.machine is some(machine) {
          "Fitted to " <a href="/machines/{Int(machine)}">{wording.place_of(module)}</a>
        } else {
          "In the store. To fit it, choose the {module.station.label.lower_ascii()} station of a machine."
        }
      </p>
    </hgroup>
    if module.machine is none {
      <button on.click={forms.show(:scrap(module))}>"Scrap"</button>
    }
  </header>
}

view Modifications(module: Module) {
  live bulletins = store.register.bulletins_by_urgency().filter(it => concerns(it, module))

  <section class="wide" tabindex="-1">
    <h2>"Modifications"</h2>
    if @bulletins.is_empty() {
      <p class="muted">"No bulletin modifies this type of module."</p>
    }
    <ul class="list">
      for bulletin in @bulletins { <ModificationRow module={module} bulletin={bulletin}/> }
    </ul>
  </section>
}

fn concerns(bulletin: Bulletin, module: Module) -> Bool {
  is_offered =
    bulletin.remedy == :modify and bulletin.target == module.type_id and not bulletin.is_withdrawn
  is_offered or module.is_modified_for(bulletin.id)
}

view ModificationRow(module: Module, bulletin: Bulletin) {
  <li>
    <div><BulletinLine bulletin={bulletin}/></div>
    if module.modifications.first_where(it => it.bulletin == bulletin.id) is some(made) {
      <span class="badge success">"Done {locale.date(made.day)}"</span>
      <button
        class="small ghost"
        aria-label="Strike out {bulletin.number}"
        on.click={forms.show(:strike_out(module.id, bulletin.id))}
      >
        "Strike out"
      </button>
    } else {
      <span class="badge">"Not done"</span>
      <button
        class="small"
        aria-label="Record {bulletin.number}"
        on.click={forms.show(:modification(module.id, bulletin.id))}
      >
        "Record"
      </button>
    }
  </li>
}

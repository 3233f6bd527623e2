// What the keyboard's shortcuts do, and what the search box can find.
import router
import widgets/shortcuts { Command }
import ./parts/labels { model_and_serial }
import ./store

pub type Action = search | undo | redo | site(Int) | machine(Int) | bulletin(Int)

var is_searching = false

pub const keys: List<Command<Action>> = [
  Command { id: :search, label: "Search", keys: "mod+k" },
  Command { id: :undo, label: "Undo", keys: "mod+z" },
  Command { id: :redo, label: "Redo", keys: "mod+shift+z" },
]

pub fn run(chosen: Action) {
  match chosen {
    :search => @is_searching = true
    :undo => store.undo_change()
    :redo => store.redo_change()
    :site(id) => router.push("/sites/{id}")
    :machine(id) => router.push("/machines/{id}")
    :bulletin(id) => router.push("/bulletins/{id}")
  }
}

pub view Search() {
  if @is_searching {
    <shortcuts.Palette
      commands={destinations()}
      on.run={run(value)}
      on.close={@is_searching = false}
    />
  }
}

fn destinations() -> List<Command<Action>> {
  register = store.register
  store.sites.map(
    it => link(:site(Int(it.id)), "{it.name} · {register.customers[it.customer].name}")
  )
    + store.machines.map(
      it => link(:machine(Int(it.id)), "{it.full_name(store.site_names)} · {model_and_serial(it)}")
    )
    + register.bulletins.map((id, it) => link(:bulletin(Int(id)), "{it.number} · {it.title}"))
}

fn link(id: Action, label: Str) -> Command<Action> { Command { id, label } }

// The frame round every screen.
import icons { Icon }
import router
import widgets/dialog
import widgets/shortcuts
import widgets/toasts
import widgets/tooltips
import ./backup { BackupMenu, StorageWarnings }
import ./commands { Search }
import ./forms/forms { OpenForm }
import ./store

pub view Shell(children: view()) {
  var listener = shortcuts.Listener()

  <div
    class="shell"
    on.keydown={if @listener.press(event, commands.keys) is some(id) { commands.run(id) }}
  >
    <header class="dark">
      <a class="brand" href="/"><Icon name={icons.wrench}/>"Retrofit Register"</a>
      <nav>
        <a href="/" aria-current={current("sites")}><Icon name={icons.map_pin}/>"Sites"</a>
        <a href="/modules" aria-current={current("modules")}><Icon name={icons.boxes}/>"Modules"</a>
        <a href="/bulletins" aria-current={current("bulletins")}>
          <Icon name={icons.file_text}/>"Bulletins"
        </a>
        <a href="/catalog" aria-current={current("catalog")}>
          <Icon name={icons.book_open}/>"Catalog"
        </a>
      </nav>
      <Tools/>
    </header>
    <main class="flow">
      <StorageWarnings/>
      children()
    </main>
    <OpenForm/>
    <Search/>
    <dialog.ConfirmDialog/>
    <toasts.ToastList/>
    <tooltips.Tooltips/>
  </div>
}

fn current(section: Str) -> Literal? {
  shown = router.segments().first() else "sites"
  if shown == section or (shown == "machines" and section == "sites") { "page" } else { none }
}

view Tools() {
  <div class="row tools">
    <button
      class="ghost icon"
      aria-label="Find"
      data-tip="Find a site, a machine or a bulletin"
      on.click={commands.run(:search)}
    >
      <Icon name={icons.search}/>
    </button>
    <button
      class="ghost icon"
      aria-label="Undo"
      data-tip="Undo"
      disabled={not store.can_undo}
      on.click={store.undo_change()}
    >
      <Icon name={icons.undo_2}/>
    </button>
    <button
      class="ghost icon"
      aria-label="Redo"
      data-tip="Redo"
      disabled={not store.can_redo}
      on.click={store.redo_change()}
    >
      <Icon name={icons.redo_2}/>
    </button>
    <BackupMenu/>
  </div>
}

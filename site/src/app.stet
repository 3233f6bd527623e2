// Each screen has a file in screens/. The rules that they all go by are in rules/.
import calls { CallError }
import site
import widgets/dialog
import ./screens/bulletin
import ./screens/bulletins
import ./screens/catalog_screen
import ./screens/machine
import ./screens/module
import ./screens/modules
import ./screens/report
import ./screens/sites
import ./screens/trip
import ./shell { Shell }
import ./store

// A factory floor often has no signal, so the page keeps a copy of itself.
const config = site.Config { offline: site.Offline { files: ["icon.svg"] } }

// The whole register is never replaced without a yes.
claim before store.replace_all(_, _, _) { dialog.confirm returned true }

// Nothing is saved without the check that another tab hasn't got there first.
claim never uses Storage.set except [store.write]

// A register is only changed by the rules, put back as it was, or replaced as above.
claim never uses store.write except [
  store.commit,
  store.undo_change,
  store.redo_change,
  store.replace_all,
]

view Missing(error: CallError) at else in Shell {
  <title>"Not found · Retrofit Register"</title>
  <div class="empty"><h1>{error.message}</h1><a href="/">"Go to the sites"</a></div>
}

// The register as this browser has saved it.
import locale
import storage
import ./rules/register { Register }
import ./rules/survey { Survey, survey_of }
import ./sample/sample { sample_register }

const first_register = sample_register()

// The area `:unsent` is the one that outlasts a crash of the browser.
live saved = storage.slot("register", first_register, area: :unsent)

pub live register = @saved.value

pub live customers = in_order(@register.customers.values(), it => it.name)
pub live sites = in_order(@register.sites.values(), it => it.name)
pub live machines = in_order(@register.machines.values(), it => it.name)
pub live surveys = @machines.map(machine => survey_of(@register, machine))

fn in_order<T: Copy + Owned>(take items: List<T>, text_of: fn(T) -> Text) -> List<T> {
  locale.sort_by(edit items, text_of)
  items
}

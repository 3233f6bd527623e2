// Puts what the rules have worked out into an engineer's words.
import locale
import ../rules/bulletin { Bulletin }
import ../rules/decision { Decision }
import ../rules/ids { TypeId }
import ../rules/inventory { Module }
import ../rules/serial_text
import ../rules/verdict { Build, Verdict }
import ../store

pub fn type_code(id: TypeId) -> Text { store.register.types[id].code }
pub fn type_name(id: TypeId) -> Text { "{type_code(id)} {store.register.types[id].name}" }

pub fn serials_of(bulletin: Bulletin) -> Text {
  if bulletin.serials.is_empty() { "All" } else { serial_text.write(bulletin.serials) }
}

pub fn models_of(bulletin: Bulletin) -> Text {
  if bulletin.models.is_empty() { return "All" }
  bulletin.models.map(id => store.register.models[id].code).join(", ")
}

pub fn remedy_of(bulletin: Bulletin) -> Text {
  match bulletin.remedy {
    :modify => "Modify {type_code(bulletin.target)}"
    :swap(replacement) => "Swap {type_code(bulletin.target)} for {type_code(replacement)}"
  }
}

pub fn explain(bulletin: Bulletin, build: Build, verdict: Verdict) -> Text {
  match verdict {
    :open => "{remedy_of(bulletin)}."
    :check_on_site => what_to_check(bulletin, build)
    :done => how_done(bulletin, build)
    :exempt(:withdrawn) => "The factory has withdrawn it."
    :exempt(:other_model) => "It's only for {models_of(bulletin)}."
    :exempt(:other_serial) => "It's only for serial numbers {serials_of(bulletin)}."
    :exempt(:lacks(id)) => "No {type_code(id)} is fitted."
    :exempt(:has(id)) => "It isn't needed with {type_code(id)}."
  }
}

fn what_to_check(bulletin: Bulletin, build: Build) -> Text {
  var text = remedy_of(bulletin)
  if build.has_serial_to_check(bulletin) {
    text += " if the nameplate reads {serials_of(bulletin)}"
  }

  where_to_look(bulletin, build).map(it => "{text}. {it}") else "{text}."
}

pub fn where_to_look(bulletin: Bulletin, build: Build) -> Text? {
  var labels = build.stations_to_check(bulletin).map(station => station.label)
  last = try labels.pop()
  stations = if labels.is_empty() { "{last}" } else { "{labels.join(", ")} and {last}" }
  "Look at {stations} to see whether it applies."
}

fn how_done(bulletin: Bulletin, build: Build) -> Text {
  (module, made) = build.modification_for(bulletin) else return "The replacement is fitted."
  "{module.tag()} was modified on {locale.date(made.day)}."
}

pub fn describe(decision: Decision) -> Text {
  what = match decision.stance {
    :declined => "Declined"
    :put_off(until) => "Put off until {locale.date(until)}"
  }

  reason = if decision.reason.is_empty() { "" } else { " Reason: {decision.reason}" }
  "{what} by {decision.by} on {locale.date(decision.day)}.{reason}"
}

pub fn modifications_of(module: Module) -> Text {
  module.modifications.map(made => store.register.bulletins[made.bulletin].number).join(", ")
}

pub fn place_of(module: Module) -> Text {
  id = module.machine else return "In the store"
  store.register.machines[id].full_name(store.site_names)
}

// A bulletin is a factory notice that prescribes a change for certain serial ranges and module
// combinations.
import json { Json }
import ./ids { BulletinId, KitId, ModelId, TypeId }

pub type Serial = Int where it >= 0, "Enter the serial number in digits."

// Both ends are included. A range with no `last` goes on for ever.
pub data SerialRange is Json { first: Serial, last: Serial? } where first <= (last else first)

pub fn SerialRange.has(self, serial: Serial) -> Bool { @first <= serial <= (@last else serial) }

// The most urgent comes first.
pub table Urgency | label: Str {
  safety          | "Safety"
  mandatory       | "Mandatory"
  recommended     | "Recommended"
}

pub Urgency is Json

// A module is either reworked where it is, or swapped for one of another type.
pub type Remedy = modify | swap(TypeId)
pub Remedy is Json

pub data Bulletin is Json {
  key id: BulletinId,
  number: Text,
  title: Text,
  details: Text = "",
  urgency: Urgency = :mandatory,
  // With no models or no ranges listed, it covers all of them.
  models: List<ModelId> = [],
  serials: List<SerialRange> = [],
  // The type of module that the work is done on.
  target: TypeId,
  // It applies only if all of `together_with` are fitted too, and none of `unless` is.
  together_with: List<TypeId> = [],
  unless: List<TypeId> = [],
  remedy: Remedy,
  kits: List<KitId> = [],
  is_withdrawn: Bool = false,
}

pub fn Bulletin.covers_model(self, model: ModelId) -> Bool {
  @models.is_empty() or @models.has(model)
}

pub fn Bulletin.covers_serial(self, serial: Serial) -> Bool {
  claim result
    == (@serials.is_empty() or any range in @serials {
      range.first <= serial and if range.last is some(last) { serial <= last }
    })

  @serials.is_empty() or @serials.any(range => range.has(serial))
}

// Whether having a module of this type has any bearing on whether the bulletin applies.
pub fn Bulletin.names(self, type_id: TypeId) -> Bool {
  @target == type_id or @together_with.has(type_id) or @unless.has(type_id)
}

pub spec fn are_treated_alike(one: Serial, other: Serial, bulletins: [Bulletin]) -> Bool {
  every it in bulletins { it.covers_serial(one) == it.covers_serial(other) }
}

// The first serial number of each stretch that the bulletins all treat alike.
pub fn telling_serials(bulletins: [Bulletin]) -> List<Serial> {
  claim every serial: Serial {
    any tried in result { are_treated_alike(serial, tried, bulletins) }
  }

  var serials: List<Serial> = [0]
  ranges = bulletins.flat_map(bulletin => bulletin.serials)
  for at, range in ranges {
    invariant serials.has(0) and every done in ranges[..at] { has_both_edges(serials, done) }

    if not serials.has(range.first) { serials.push(range.first) }
    if range.last is some(last) and last < Int.max_value() and not serials.has(last + 1) {
      serials.push(last + 1)
    }
  }

  prove every serial: Serial {
    any tried in serials { are_treated_alike(serial, tried, bulletins) }
  } by {
    count_down_to_an_edge(serial, serials, bulletins)
  }

  serials
}

spec fn has_both_edges(serials: [Serial], range: SerialRange) -> Bool {
  serials.has(range.first)
    and if range.last is some(last) and last < Int.max_value() {
      any it in serials { it == last + 1 }
    }
}

proof fn count_down_to_an_edge(serial: Serial, edges: [Serial], bulletins: [Bulletin]) {
  require edges.has(0)
  require every it in bulletins {
    every range in it.serials { has_both_edges(edges, range) }
  }

  claim any edge in edges { are_treated_alike(serial, edge, bulletins) }

  // A number that's no edge is treated like the one below it.
  if not edges.has(serial) { count_down_to_an_edge(serial - 1, edges, bulletins) }
}

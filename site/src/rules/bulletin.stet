// A bulletin is a factory notice that prescribes a change for certain serial ranges and module
// combinations.
import json { Json }
import ./ids { BulletinId, KitId, ModelId, TypeId }

pub type Serial = Int where it >= 0, "Enter the serial number in digits."

// Both ends are included. A range with no `last` goes on for ever.
pub data SerialRange is Json { first: Serial, last: Serial? } where first <= (last else first)

pub fn SerialRange.has(self, serial: Serial) -> Bool { @first <= serial <= (@last else serial) }

// The most urgent comes first.
pub table Urgency | label: Str {
  safety          | "Safety"
  mandatory       | "Mandatory"
  recommended     | "Recommended"
}

pub Urgency is Json

// A module is either reworked where it is, or swapped for one of another type.
pub type Remedy = modify | swap(TypeId)
pub Remedy is Json

pub data Bulletin is Json {
  key id: BulletinId,
  number: Text,
  title: Text,
  details: Text = "",
  urgency: Urgency = :mandatory,
  // With no models or no ranges listed, it covers all of them.
  models: List<ModelId> = [],
  serials: List<SerialRange> = [],
  // The type of module that the work is done on.
  target: TypeId,
  // It applies only if all of `together_with` are fitted too, and none of `unless` is.
  together_with: List<TypeId> = [],
  unless: List<TypeId> = [],
  remedy: Remedy,
  kits: List<KitId> = [],
  is_withdrawn: Bool = false,
}

pub fn Bulletin.covers_model(self, model: ModelId) -> Bool {
  @models.is_empty() or @models.has(model)
}

pub fn Bulletin.covers_serial(self, serial: Serial) -> Bool {
  claim result
    == (@serials.is_empty() or any range in @serials {
      range.first <= serial and if range.last is some(last) { serial <= last }
    })

  @serials.is_empty() or @serials.any(range => range.has(serial))
}

// The first serial number of each stretch that the bulletins all treat alike.
pub fn telling_serials(bulletins: [Bulletin]) -> List<Serial> {
  var serials: List<Serial> = [0]
  for range in bulletins.flat_map(bulletin => bulletin.serials) {
    if not serials.has(range.first) { serials.push(range.first) }
    if range.last is some(last) and last < Int.max_value() and not serials.has(last + 1) {
      serials.push(last + 1)
    }
  }

  serials
}

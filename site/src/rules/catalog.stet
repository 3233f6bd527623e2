// What the factory makes: machine models, types of module, parts, and kits of those parts.
import json { Json }
import ./ids { KitId, ModelId, PartId, TypeId }

// A place on a machine that holds one module. The first seven are in the order that a pack passes.
pub table Station | label: Str {
  infeed          | "Infeed"
  film            | "Film unwind"
  forming         | "Forming"
  sealing         | "Sealing"
  cutting         | "Cutting"
  coding          | "Coding"
  outfeed         | "Outfeed"
  drive           | "Drive"
  control         | "Control"
  guard           | "Guard"
}

pub Station is Json

pub data Model is Json { key id: ModelId, code: Text, name: Text }
pub data ModuleType is Json { key id: TypeId, code: Text, name: Text, station: Station }
pub data Part is Json { key id: PartId, number: Text, name: Text }

pub type Quantity = Int where 1 <= it <= 1_000_000, "Enter a whole number from 1 to 1,000,000."
pub data KitLine is Json { part: PartId, quantity: Quantity }
pub data Kit is Json { key id: KitId, number: Text, name: Text, lines: List<KitLine> }

// A kit may list one part on several lines, and all of them count.
pub spec fn parts_in(kit: Kit, part: PartId) -> Int {
  kit.lines.filter(line => line.part == part).sum(line => line.quantity)
}

pub fn Kit.quantity_of(self, part: PartId) -> Int {
  claim result == parts_in(self, part)

  @lines.sum(line => if line.part == part { line.quantity } else { 0 })
}

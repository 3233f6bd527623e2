// Each kind of record has an id of its own type, so that one can't be mistaken for another.
pub type CustomerId = distinct Int
pub type SiteId = distinct Int
pub type MachineId = distinct Int
pub type ModuleId = distinct Int
pub type BulletinId = distinct Int
pub type ModelId = distinct Int
pub type TypeId = distinct Int
pub type KitId = distinct Int
pub type PartId = distinct Int

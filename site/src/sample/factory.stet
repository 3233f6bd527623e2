// The catalog and the bulletins of the sample register. All of it is made up.
import ../rules/bulletin { Bulletin, Serial, SerialRange }
import ../rules/catalog { Kit, KitLine, Model, ModuleType, Part, Quantity, Station }
import ../rules/ids { BulletinId, KitId, ModelId, PartId, TypeId }
import ../rules/register { Register }

pub table SampleModel | code: Str | title: Str {
  wrapper             | "FW 320"  | "Flow wrapper"
  bagger              | "VB 500"  | "Bagger"
  thermoformer        | "TF 700"  | "Thermoformer"
}

pub table SampleType | code: Str | title: Str           | station: Station {
  if10               | "IF-10"   | "Lug chain"          | :infeed
  if20               | "IF-20"   | "Smart belt"         | :infeed
  fu1                | "FU-1"    | "Single reel"        | :film
  fu2                | "FU-2"    | "Automatic splicer"  | :film
  fb5                | "FB-5"    | "Forming box"        | :forming
  fd7                | "FD-7"    | "Forming die"        | :forming
  sj40               | "SJ-40"   | "Rotary jaws"        | :sealing
  sj45               | "SJ-45"   | "Long-dwell jaws"    | :sealing
  sj60               | "SJ-60"   | "Ultrasonic head"    | :sealing
  ck2                | "CK-2"    | "Free-running knife" | :cutting
  ck3                | "CK-3"    | "Braked knife"       | :cutting
  cd4                | "CD-4"    | "Thermal printer"    | :coding
  of10               | "OF-10"   | "Discharge belt"     | :outfeed
  dr1                | "DR-1"    | "Line shaft"         | :drive
  dr3                | "DR-3"    | "Servo drive"        | :drive
  pc5                | "PC-5"    | "Keypad control"     | :control
  pc7                | "PC-7"    | "Touch control"      | :control
  gd1                | "GD-1"    | "Hinged hood"        | :guard
  gd2                | "GD-2"    | "Light curtain"      | :guard
}

table SamplePart | number: Str | title: Str {
  screw          | "100-0620"  | "Cap screw M6 × 20"
  gland          | "100-1116"  | "Cable gland M16"
  brace          | "220-0310"  | "Dancer arm brace"
  jaws           | "450-0045"  | "Jaw assembly SJ-45"
  heater         | "450-0400"  | "Heater cartridge, 400 W"
  cable          | "450-0712"  | "Encoder cable, 3 m"
  cut_out        | "450-0880"  | "Thermal cut-out, 240 °C"
  lock           | "710-0024"  | "Guard lock, 24 V"
  panel          | "900-0007"  | "Touch panel PC-7"
}

table SampleKit | number: Str | title: Str                  | lines: [(SamplePart, Quantity)] {
  brace         | "K-2200"    | "Dancer arm reinforcement"  | [(:brace, 1), (:screw, 4)]
  jaws          | "K-4501"    | "Long-dwell jaw conversion" | [(:jaws, 1), (:heater, 2), (:screw, 8)]
  servo         | "K-4510"    | "Servo synchronization"     | [(:cable, 1), (:gland, 1)]
  cut_out       | "K-4520"    | "Thermal cut-out"           | [(:cut_out, 2), (:gland, 1)]
  lock          | "K-7100"    | "Hood lock"                 | [(:lock, 1), (:gland, 1), (:screw, 4)]
  panel         | "K-9070"    | "Touch control upgrade"     | [(:panel, 1), (:gland, 3), (:screw, 6)]
}

pub fn SampleModel.id(self) -> ModelId { ModelId(Int(self) + 1) }
pub fn SampleType.id(self) -> TypeId { TypeId(Int(self) + 1) }
fn SamplePart.id(self) -> PartId { PartId(Int(self) + 1) }
fn SampleKit.id(self) -> KitId { KitId(Int(self) + 1) }

fn serials(first: Serial, last: Serial?) -> SerialRange { SerialRange { first, last } }

pub const cut_out_bulletin = BulletinId(3)

const bulletins = [
  Bulletin {
    id: BulletinId(1),
    number: "SB-2304",
    title: "Rotary jaw heaters can overheat",
    details: "Worn slip rings can leave a heater on after a stop. Replace the whole jaw assembly.",
    urgency: :safety,
    models: [SampleModel.wrapper.id(), SampleModel.bagger.id()],
    serials: [serials(1000, 1499)],
    target: SampleType.sj40.id(),
    remedy: :swap(SampleType.sj45.id()),
    kits: [SampleKit.jaws.id()],
  },
  Bulletin {
    id: BulletinId(2),
    number: "SB-2411",
    title: "Weak seals at servo speeds",
    details: "Above 120 packs a minute, rotary jaws don't stay closed for long enough to seal.",
    urgency: :recommended,
    serials: [serials(1200, 2299)],
    target: SampleType.sj40.id(),
    together_with: [SampleType.dr3.id()],
    remedy: :swap(SampleType.sj45.id()),
    kits: [SampleKit.jaws.id(), SampleKit.servo.id()],
  },
  Bulletin {
    id: cut_out_bulletin,
    number: "SB-2502",
    title: "Long-dwell jaws need a thermal cut-out",
    details: "Wire a cut-out in series with each heater. The touch control has its own protection.",
    serials: [serials(1000, 2499)],
    target: SampleType.sj45.id(),
    unless: [SampleType.pc7.id()],
    remedy: :modify,
    kits: [SampleKit.cut_out.id()],
  },
  Bulletin {
    id: BulletinId(4),
    number: "SB-2507",
    title: "Hood opens before the knife has stopped",
    details: "Fit a lock that holds the hood shut while the knife runs down.",
    urgency: :safety,
    serials: [serials(1000, 1299), serials(2000, 2199)],
    target: SampleType.gd1.id(),
    together_with: [SampleType.ck2.id()],
    remedy: :modify,
    kits: [SampleKit.lock.id()],
  },
  Bulletin {
    id: BulletinId(5),
    number: "SB-2601",
    title: "Keypad control loses its recipes",
    details: "Copy the recipes to a memory card before you disconnect the old panel.",
    models: [SampleModel.thermoformer.id()],
    serials: [serials(3000, none)],
    target: SampleType.pc5.id(),
    remedy: :swap(SampleType.pc7.id()),
    kits: [SampleKit.panel.id()],
  },
  Bulletin {
    id: BulletinId(6),
    number: "SB-2609",
    title: "Splicer's dancer arm can crack",
    details: "Bolt a brace across the weld at the pivot.",
    urgency: :recommended,
    target: SampleType.fu2.id(),
    remedy: :modify,
    kits: [SampleKit.brace.id()],
  },
]

pub fn add_to(edit register: Register) {
  for it in SampleModel.all {
    register.models[it.id()] = Model { id: it.id(), code: it.code, name: it.title }
  }

  for it in SampleType.all {
    register.types[it.id()] = ModuleType {
      id: it.id(),
      code: it.code,
      name: it.title,
      station: it.station,
    }
  }

  for it in SamplePart.all {
    register.parts[it.id()] = Part { id: it.id(), number: it.number, name: it.title }
  }

  for it in SampleKit.all {
    lines = it.lines.map(((part, quantity)) => KitLine { part: part.id(), quantity })
    register.kits[it.id()] = Kit { id: it.id(), number: it.number, name: it.title, lines }
  }

  for it in bulletins { register.bulletins[it.id] = it }
}

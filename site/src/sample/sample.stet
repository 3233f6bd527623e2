// The register that a first visit opens with. Its customers are made up.
import time
import ../rules/bulletin { Serial }
import ../rules/changes { Change }
import ../rules/ids { CustomerId, MachineId, SiteId }
import ../rules/register { Customer, Machine, Register, Site }
import ./factory { SampleModel, SampleType }

const customers = ["Alpenhof Molkerei", "Nordkorn Backwaren", "Van Doorn Zoetwaren"]

table SampleSite | customer: Int | title: Str | address: Str                  | notes: Str {
  kempten        | 1             | "Kempten"  | "Illerau 12, 87437 Kempten"   | "Ask for Frau Brandl at gate 2."
  wangen         | 1             | "Wangen"   | "Sennereiweg 3, 88239 Wangen" | ""
  luebeck        | 2             | "Lübeck"   | "Am Kornkai 40, 23554 Lübeck" | "The lines stop on Fridays at 14:00."
  breda          | 3             | "Breda"    | "Suikerkade 8, 4815 Breda"    | ""
}

// A machine has these modules, except at the stations for which it lists another.
const standard: [SampleType] = [:if10, :fu1, :fb5, :sj40, :ck2, :cd4, :of10, :dr1, :pc5, :gd1]

table SampleMachine | site: SampleSite | title: Str | model: SampleModel | serial: Serial?
    | others: [SampleType] {
  line1    | :kempten | "Line 1 wrapper"  | :wrapper      | 1240 | [:dr3]
  line2    | :kempten | "Line 2 wrapper"  | :wrapper      | none | [:fu2, :ck3]
  powder   | :kempten | "Powder bagger"   | :bagger       | 1410 | [:pc7]
  cheese   | :kempten | "Cheese packer"   | :thermoformer | 3105 | [:fd7, :sj60, :dr3, :pc7]
  butter   | :wangen  | "Butter wrapper"  | :wrapper      | 1388 | [:if20]
  slices   | :wangen  | "Slice packer"    | :thermoformer | 3022 | [:fd7, :sj60, :gd2]
  biscuit  | :luebeck | "Biscuit wrapper" | :wrapper      | 1760 | [:if20, :fu2, :sj45]
  muesli   | :luebeck | "Muesli bagger"   | :bagger       | 2140 | [:dr3]
  rusk     | :luebeck | "Rusk bagger"     | :bagger       | none | [:sj60, :gd2]
  toffee   | :breda   | "Toffee wrapper"  | :wrapper      | 1620 | [:ck3]
  licorice | :breda   | "Licorice bagger" | :bagger       | 2610 | [:sj45, :dr3]
}

fn SampleSite.id(self) -> SiteId { SiteId(Int(self) + 1) }
fn SampleMachine.id(self) -> MachineId { MachineId(Int(self) + 1) }

pub fn sample_register() -> Register {
  var register = Register { ..Register(), next_id: 100 }
  factory.add_to(edit register)
  for index, name in customers {
    id = CustomerId(index + 1)
    register.customers[id] = Customer { id, name }
  }

  for it in SampleSite.all {
    register.sites[it.id()] = Site {
      id: it.id(),
      customer: CustomerId(it.customer),
      name: it.title,
      address: it.address,
      notes: it.notes,
    }
  }

  for it in SampleMachine.all { add_machine(edit register, it) }
  add_history(edit register)
  register
}

fn add_machine(edit register: Register, sample: SampleMachine) {
  id = sample.id()
  register.machines[id] = Machine {
    id,
    site: sample.site.id(),
    name: sample.title,
    model: sample.model.id(),
    serial: sample.serial,
  }

  for usual in standard {
    fitted = sample.others.first_where(other => other.station == usual.station) else usual
    module = register.inventory.add(register.types[fitted.id()])
    register.inventory.fit(module, id)
  }
}

// The butter wrapper has modified jaws, which someone can try moving to another machine.
fn add_history(edit register: Register) {
  butter = SampleMachine.butter.id()
  worn = register.module_at(butter, :sealing)?.id
  record(edit register, "2024-11-12", :work(:fit_new(SampleType.sj45.id(), butter, worn)))
  jaws = register.module_at(butter, :sealing) else panic("they were just fitted")
  record(edit register, "2025-06-03", :work(:modify(jaws.id, factory.cut_out_bulletin)))
  record(edit register, "2026-09-21", :work(:stock(SampleType.pc7.id())))
}

fn record(edit register: Register, date: Str, change: Change) {
  day = time.Date.parse(date) else panic("the sample has a bad date")
  outcome = changes.apply(register, change, day) catch _ { panic("the sample breaks a rule") }
  register = outcome.register
}

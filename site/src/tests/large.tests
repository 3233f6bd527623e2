// Registers of hundreds of machines.
import test_tabs { css, open_tab }
import ../rules/bulletin { Bulletin, SerialRange }
import ../rules/decision { Decision }
import ../rules/fixtures { day }
import ../rules/ids { BulletinId, MachineId, SiteId }
import ../rules/register { Machine, Register, Site }
import ../sample/sample { sample_register }
import ./steps { figures, open_with, put_off, record_modification, store_register }

with test_tabs

// Adds 50 sites, each with ten copies of the sample's first machine, and ten copies of each
// bulletin.
fn large_register() -> Register {
  original = sample_register()
  var large = Register { ..original, next_id: 10_000 }
  for number in 100..150 {
    site = Site { ..original.sites[SiteId(1)], id: SiteId(number), name: "Plant {number}" }
    large.sites[site.id] = site
    for line in 0..10 {
      add_copy(edit large, original, MachineId(number * 10 + line), site.id)
    }
  }

  for number in 100..160 {
    id = BulletinId(number)
    large.bulletins[id] = Bulletin {
      ..original.bulletins.value_at(number % 6),
      id,
      number: "SB-{number}",
    }
  }

  large
}

fn add_copy(edit large: Register, original: Register, id: MachineId, site: SiteId, of: Int = 1) {
  machine = original.machines[MachineId(of)]
  large.machines[id] = Machine { ..machine, id, site, name: "Line {Int(id)}", serial: Int(id) }
  for module in original.inventory.fitted_to(machine.id) {
    added = large.inventory.add(original.types[module.type_id])
    large.inventory.fit(added, id)
  }
}

test "a register of 500 machines and 66 bulletins can be opened and worked on" {
  set_time_limit(5m)
  tab = open_with(large_register(), "/sites/120")

  // Each machine has one shared swap with two kits, 11 hood locks and 11 cut-outs to follow.
  expect figures(tab) == "120 110 0 0 240"
  record_modification(tab, "SB-2507 on Line 1200")
  expect figures(tab) == "119 110 0 0 239"
  tab.click("Sites")
  expect figures(tab) == "511 507 503 2 3"
}

fn with_unknown_serials() -> Register {
  var large = large_register()
  for line in 1200..1210 { large.machines[MachineId(line)].serial = none }
  for number in 100..160 {
    range = SerialRange { first: number * 10, last: number * 10 + 604 }
    large.bulletins[BulletinId(number)].serials = [range]
  }

  large
}

test "a trip can be planned for ten unknown serial numbers and 60 different ranges" {
  set_time_limit(5m)
  tab = open_with(with_unknown_serials(), "/sites/120")

  // The jobs are those of the test above, but none of them is sure.
  expect figures(tab) == "0 230 0 10 240"
}

test "that trip can be planned with no station recorded on any machine" {
  set_time_limit(5m)
  var large = with_unknown_serials()
  for id in large.inventory.modules.keys() { large.inventory.scrap(id) }

  tab = open_with(large, "/sites/120")

  // Each machine may also have a splicer, which 11 bulletins would modify.
  expect figures(tab) == "0 340 0 10 350"
}

test "a trip can be planned and reported in a register with 3,300 decisions" {
  set_time_limit(5m)
  var large = large_register()
  for id in large.machines.keys().filter(it => Int(it) >= 1000) {
    for bulletin in large.bulletins.values().filter(it => it.title.starts_with("Weak seals")) {
      if large.machines[id].serial is some(serial) and bulletin.covers_serial(serial) {
        large.decisions[(id, bulletin.id)] = Decision { stance: :declined, by: "Ada", day }
      }
    }
  }

  tab = open_with(large, "/sites/120")

  // Each swap stays for its safety bulletins. Putting one off takes two kits and 11 cut-outs away.
  expect figures(tab) == "120 110 0 0 240"
  put_off(tab, "SB-102 on Line 1200", "2027-04-01")
  expect figures(tab) == "119 99 1 0 227"
  tab.click("Visit report")
  expect tab.count(css(".outstanding li")) == 330 and tab.count(css(".decision")) == 121
}

test "each of 504 machines at one site is on its trip and its report once, and they fit a phone" {
  set_time_limit(5m)
  original = sample_register()
  var large = Register { ..original, next_id: 10_000 }

  // These are copies of the Cheese packer, added against the order of their names.
  for id in reverse 4000..4500 {
    add_copy(edit large, original, MachineId(id), SiteId(1), of: 4)
  }

  long_name = "Zusatzverpackungsmaschine".repeat(4)
  large.machines[MachineId(4)].name = long_name

  (screen, blocks) = each(("/sites/1", ".stop"), ("/sites/1/report", ".reported"))
  tab = open_tab(screen)
  store_register(tab, large)
  tab.resize(390, 800)
  expect tab.count(css(blocks)) == 3 and tab.is_visible("Nothing to do on 501 machines")
  expect tab.texts(css(".idle a")) == List.filled_by(500, it => "Line {4000 + it}") + [long_name]
  expect not tab.overflows_horizontally(css("html"))
}

// A line of serial numbers, with a bulletin's ranges shaded and a pin for each machine.
import ../rules/bulletin { Serial, SerialRange }
import ../rules/serial_text
import ../rules/survey { Case }
import ./labels { answer_for }

// Neighboring pins take turns at this many heights, so that they don't hide each other.
const pin_heights = 3

// With more machines than this, the labels would pile up, so the pins are drawn as dots.
const max_labeled = 24

data Scale { low: Serial, high: Serial }

// Returns a percentage of the ruler's width. The ends are left free for an open range to run into.
fn Scale.place(self, serial: Serial) -> F64 {
  if @low == @high { 50.0 } else { 8.0 + 84.0 * F64(serial - @low) / F64(@high - @low) }
}

fn scale_for(ranges: [SerialRange], cases: [Case]) -> Scale? {
  serials = ranges.map(range => range.first)
    + ranges.filter_map(range => range.last)
    + cases.filter_map(case => case.machine.serial)
  Scale { low: try serials.min(), high: try serials.max() }
}

pub view SerialRuler(ranges: [SerialRange], cases: [Case]) {
  live unknown = cases.count(case => case.machine.serial is none)

  scale = scale_for(ranges, cases) else return

  <figure class="card">
    <div class="ruler" class.crowded={cases.size > max_labeled}>
      if ranges.is_empty() { <div class="range everything"></div> }
      for i, range in ranges key i { <Band range={range} scale={scale}/> }
      for i, case in cases.sorted_by(it => it.machine.serial else 0) key case.machine.id {
        <Pin case={case} scale={scale} level={i % pin_heights}/>
      }
    </div>
    <figcaption class="muted">
      "Each pin is a machine, and the shading is the serial numbers that the bulletin covers."
      if @unknown > 0 { " Not shown: {@unknown} whose serial number is unknown." }
    </figcaption>
  </figure>
}

view Band(range: SerialRange, scale: Scale) {
  live left = scale.place(range.first)
  live right = range.last.map(last => scale.place(last)) else 100.0

  <div class="range" style.left="{@left}%" style.width="{@right - @left}%">
    <span>{serial_text.write([range])}</span>
  </div>
}

view Pin(case: Case, scale: Scale, level: Int) {
  serial = case.machine.serial else return
  answer = answer_for(case.verdict)

  <div class="pin" style.left="{scale.place(serial)}%" style.height="{36 + 26 * level}px">
    <a
      class="badge {answer.tone}"
      href="/machines/{Int(case.machine.id)}"
      data-tip="{case.machine.name}: {answer.label}"
    >
      "{serial}"
    </a>
  </div>
}

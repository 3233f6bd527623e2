// A side view of a machine, with each station colored by what's outstanding there.
import ../rules/catalog { Station }
import ../rules/survey { Condition, Survey }
import ../store

// `body` is an SVG path that's filled, and `lines` one that's only stroked.
data Shape { body: Literal, lines: Literal }

table shape_of(station: Station) -> Shape {
  :infeed  => Shape {
    body: "M32 186h184a10 10 0 0 1 0 20H32a10 10 0 0 1 0-20zM44 164h34v18H44zM106 164h34v18h-34zM168 164h34v18h-34z",
    lines: "M33 196h1M78 196h1M124 196h1M170 196h1M214 196h1",
  }
  :film    => Shape {
    body: "M176 72a42 42 0 1 0 84 0a42 42 0 1 0-84 0z",
    lines: "M208 72a10 10 0 1 0 20 0a10 10 0 1 0-20 0M190 72a28 28 0 0 1 28-28M259 64l16 72",
  }
  :forming => Shape { body: "M246 138h44l52 22v28h-96z", lines: "M260 152l66 22h-66" }
  :sealing => Shape {
    body: "M410 108h24v20h22v28h-68v-28h22zM388 170h68v18h-68z",
    lines: "M392 156l6 7l6-7l6 7l6-7l6 7l6-7l6 7l6-7l6 7l6-7M402 142h40",
  }
  :cutting => Shape { body: "M522 108h24v14h20v16h-8v16l-48 18v-34h-8v-16h20zM502 178h64v10h-64z", lines: "M510 138h48" }
  :coding  => Shape { body: "M624 108h64v46h-20v14h-24v-14h-20z", lines: "M638 120v22M646 120v22M652 120v22M664 120v22M674 120v22M656 174v8" }
  :outfeed => Shape {
    body: "M744 186h184a10 10 0 0 1 0 20H744a10 10 0 0 1 0-20zM764 164l8 4l6-4h30l6 4l8-4v18l-8-4l-6 4h-30l-6-4l-8 4zM850 164l8 4l6-4h30l6 4l8-4v18l-8-4l-6 4h-30l-6-4l-8 4z",
    lines: "M745 196h1M790 196h1M836 196h1M882 196h1M926 196h1",
  }
  :drive   => Shape { body: "M376 270h76v10h12v22h-12v10h-76v-15h-18v-12h18z", lines: "M388 281h52M388 291h52M388 301h52" }
  :control => Shape { body: "M732 36h88v62h-88z", lines: "M742 46h50v42h-50zM749 76l11-14l10 8l14-16M805 52h1M805 67h1M805 82h1" }
  :guard   => Shape { body: "M358 188V104l26-26h188l26 26v84h-12v-79l-19-19H389l-19 19v79z", lines: "M456 78v-9h44v9" }
}

// The parts that belong to no station.
view Frame() {
  <g class="frame">
    <path
      class="lines"
      d="M8 338h944M52 206v132M196 206v132M764 206v132M908 206v132M218 114v22l22 28v28M776 98v26h-60v68M270 322v16M690 322v16"
    />
    <rect x="234" y="192" width="492" height="130" rx="8"/>
  </g>
}

view Glyph(station: Station) {
  <path class="body" d={shape_of(station).body}/>
  <path class="lines" d={shape_of(station).lines}/>
}

pub view Thumbnail(survey: Survey) {
  <svg class="drawing thumbnail" viewBox="0 16 960 328" aria-hidden="true">
    <Frame/>
    for station in Station.all {
      <g class="station is-{survey.condition_at(station).name}"><Glyph station={station}/></g>
    }
  </svg>
}

data Point { x: Int, y: Int }

fn point(x: Int, y: Int) -> Point { Point { x, y } }

table caption_at(station: Station) -> Point {
  :infeed  => point(124, 228)
  :film    => point(120, 68)
  :forming => point(294, 216)
  :sealing => point(422, 216)
  :cutting => point(534, 216)
  :coding  => point(656, 216)
  :outfeed => point(836, 228)
  :drive   => point(520, 286)
  :control => point(876, 62)
  :guard   => point(478, 38)
}

// A sign goes with each color, for those who can't tell the colors apart.
table sign_of(condition: Condition) -> Str {
  :open                            => " !"
  :check_on_site                   => " ?"
  :modified                        => " ✓"
  :plain or :vacant or :unrecorded => ""
}

pub view Diagram(survey: Survey, on.pick: Station) {
  <figure class="card">
    <svg class="drawing diagram" viewBox="0 16 960 328" role="group" aria-label="Stations">
      <Frame/>
      for station in Station.all {
        <LabeledStation survey={survey} station={station} on.pick={on.pick(station)}/>
      }
    </svg>
    <figcaption class="row">
      for condition in Condition.all {
        <span class="station legend is-{condition.name}">{condition.label}</span>
      }
      <span class="end">"Choose a station to record a swap or a finding."</span>
    </figcaption>
  </figure>
}

view LabeledStation(survey: Survey, station: Station, on.pick) {
  live condition = survey.condition_at(station)
  live blank = if @condition == :unrecorded { "?" } else { "–" }
  live code = survey.module_at(station).map(it => store.register.types[it.type_id].code) else @blank
  live place = caption_at(station)

  <g
    class="station is-{@condition.name}"
    aria-label="{station.label}: {@code}, {@condition.label}"
    role="button"
    tabindex="0"
    on.click={on.pick()}
    on.keydown.enter.prevent={on.pick()}
    on.keydown.space.prevent={on.pick()}
  >
    <Glyph station={station}/>
    <text x={@place.x} y={@place.y}>{station.label}</text>
    <text class="type" x={@place.x} y={@place.y + 19}>"{@code}{sign_of(@condition)}"</text>
  </g>
}

// The fields for where something is, which can be typed or picked on the map.
import ../dial { Dial }
import ../plotting { Point, Scale }
import ../rules/compass { Metres, Place }
import ./site_map { Landmarks }

pub const how_to_place = "Click the map, or give a bearing and a distance."

pub data Whereabouts { bearing: Text = "", km: Text = "" }

pub fn Whereabouts.of(place: Place?) -> Whereabouts {
  known = place else return Whereabouts {}
  Whereabouts { bearing: "{known.bearing}", km: write_km(known.metres) }
}

pub fn Whereabouts.place(self) -> Place? {
  Place { bearing: try compass.read_bearing(@bearing.trim()), metres: try read_km(@km) }
}

pub fn write_km(metres: Metres) -> Text { "{F64(metres) / 1000.0}" }

pub fn read_km(text: Str) -> Metres? {
  km = try text.trim().to_float()
  Metres.of(try (km * 1000.0).round().to_int())
}

// The form's other fields are its children, which go beside the map.
pub view PlaceFields(edit whereabouts: Whereabouts, children: view()) {
  live place = @whereabouts.place()
  live scale = Scale.fitting(
    site_map.all_places() + [@place else Place { bearing: 0, metres: 0 }],
    least_km: 5,
  )

  fn pick(across: F64, down: F64) {
    point = Point {
      x: (2.0 * across - 1.0) * plotting.half_width,
      y: (2.0 * down - 1.0) * plotting.half_width,
    }

    @whereabouts = Whereabouts.of(@scale.place(point))
  }

  <div class="placing">
    <div class="stack">
      children()
      <label>
        "Bearing from the site" <input placeholder="135 or SE" value={edit @whereabouts.bearing}/>
      </label>
      <label>"Distance in km" <input inputmode="decimal" value={edit @whereabouts.km}/></label>
    </div>
    // The map is a shortcut for a pointer, and the two fields do the same job for a keyboard.
    <svg
      class="picker"
      viewBox="-200 -200 400 400"
      role="presentation"
      on.click={pick(event.x / event.width, event.y / event.height)}
    >
      <Dial scale={@scale}/>
      <g opacity="0.55"><Landmarks scale={@scale}/></g>
      if @place is some(picked) {
        <circle class="pin" cx={@scale.point(picked).x} cy={@scale.point(picked).y} r="9"/>
      }
    </svg>
  </div>
}

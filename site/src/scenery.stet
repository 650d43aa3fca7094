// Draws the meadow, its fence and its gates.
import ./figures { Emblem }
import ./meadow { Gate, Meadow, fence_radius, gate_half_width }
import ./pose { on_clock, pen_distance, pen_spot, spot_of, way_out }

const plant_count = 90
const golden_angle = 137.5
const pennant_count = 90

pub view Field(meadow: Meadow) {
  <g transform={spot_of(meadow.center).translation()}>
    <radialGradient id="lamplight">
      <stop offset="0.45" stop-color="#79b061"/>
      <stop offset="1" stop-color="#41834f"/>
    </radialGradient>
    <circle class="verge" r={fence_radius + 36}/>
    <circle fill="url(#lamplight)" r={fence_radius}/>
    <Plants/>
    for at in 0..pennant_count {
      <path
        class="pennant pennant-{at % 3}"
        d="M{fence_radius} -11l24 11l-24 11Z"
        transform="rotate({at * 360 / pennant_count})"
      />
    }
    <circle class="rail" r={fence_radius}/>
    <circle class="posts" r={fence_radius} pathLength={pennant_count}/>
  </g>
}

// A sunflower's spiral scatters them evenly.
view Plants() {
  for at in 20..plant_count {
    radius = F64(fence_radius - 22) * (F64(at) / F64(plant_count)).sqrt()
    place = on_clock(F64(at) * golden_angle, radius).translation()
    if at % 4 == 0 {
      <circle class="daisy" r="3.5" pathLength="5" transform={place}/>
    } else {
      <path class="tuft" d="M-2 4l-4-8M0 4v-11M2 4l5-8" transform={place}/>
    }
  }
}

pub view Gateway(meadow: Meadow, gate: Gate, is_open: Bool) {
  live place = spot_of(meadow.gate_point(gate)).translation()

  <g class="gateway gate-{gate.name}" class.open={is_open}>
    <title>"The {gate.title} gate"</title>
    <g transform="{@place} rotate({way_out(meadow, gate).degrees()})">
      <path
        class="pen"
        d="M-9 {-gate_half_width}H{pen_distance}a1 1 0 0 1 0 {2 * gate_half_width}H-9Z"
      />
      for flip in [1, -1] {
        <g transform="scale(1 {flip}) translate(-6 {-gate_half_width})">
          <rect class="door" x="-3.5" width="7" height={gate_half_width} rx="3"/>
          <circle class="gatepost" r="9"/>
        </g>
      }
    </g>
    <g class="sign" transform={pen_spot(meadow, gate).translation()}>
      <Emblem gate={gate} scale={2.0}/>
    </g>
  </g>
}

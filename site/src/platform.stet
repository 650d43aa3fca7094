// Draws the carousel itself.
import ./carousel { Rate, Ring, stalls_per_ring }
import ./game { Game, Move }
import ./meadow { carousel_radius }
import ./motion { ring_degrees }
import ./pose { degrees_per_stall }

const ring_width = 54
const bulb_count = 48

pub view Platform(game: Game, progress: F64, considered: Move?) {
  <circle class="shade" cy="9" r={carousel_radius + 12}/>
  <circle class="rim" r={carousel_radius + 8}/>
  <circle class="bulbs" r={carousel_radius + 2} pathLength={bulb_count}/>
  for ring in Ring.all {
    <g
      class="ring ring-{ring.name}"
      class.held={game.brake(ring) == :held}
      class.considered={considered == :brake(ring)}
      transform="rotate({ring_degrees(game, ring, progress).to_fixed(1)})"
    >
      <Floor ring={ring} rate={game.meadow.rate(ring)}/>
    </g>
  }
  <Canopy/>
}

// Each stall has a chevron for every stall that the ring advances in a round.
view Floor(ring: Ring, rate: Rate) {
  <circle class="boards" r={ring.radius} stroke-width={ring_width - 3}/>
  for hour in 0..stalls_per_ring {
    <g transform="rotate({F64(hour) * degrees_per_stall})">
      <path
        class="divider"
        d="M0 {-ring.radius - ring_width / 2}v{ring_width}"
        transform="rotate(15)"
      />
      <path class="chevrons" d={chevrons(rate)} transform="translate(0 {-ring.radius})"/>
    </g>
  }
}

fn chevrons(rate: Rate) -> Text {
  tip = if rate > 0 { 6 } else { -6 }
  count = rate.abs()
  List.filled_by(count, at => "M{at * 8 - (count - 1) * 4 - tip / 2} -7l{tip} 7l{-tip} 7").join("")
}

expect chevrons(1) == "M-3 -7l6 7l-6 7"
expect chevrons(-2) == "M-1 -7l-6 7l6 7M7 -7l-6 7l6 7"

view Canopy() {
  for at in 0..16 {
    <path
      class="stripe"
      class.red={at % 2 == 0}
      d="M0 0L-12.7-63.8A13 13 0 0 1 12.7-63.8Z"
      transform="rotate({F64(at) * 22.5})"
    />
  }
  <circle class="hem" r="64"/>
  <circle class="finial" r="11"/>
}

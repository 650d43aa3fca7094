// Draws what the chosen horse could do, and what the grazing horses are about to.
import ./carousel { Way }
import ./figures { WoodenHorse }
import ./gallop { shying_distance }
import ./game { Game, Move }
import ./herd { Horse }
import ./motion { ring_degrees }
import ./pose { Pose, degrees_per_stall, on_clock, route_of, spot_of, stall_spot }
import ./timetable { ride_ahead }

const rounds_shown = 3

pub view Track(game: Game, horse: Horse) {
  gallop = game.preview(horse) else return
  lane = game.meadow.lane(gallop.from)
  route = route_of(game.meadow, gallop)
  end = Pose { spot: route[route.size - 1], heading: spot_of(lane.heading) }

  <path class="track" d="M{route.map(spot => spot.pair()).join("L")}"/>
  for stride in 1..=gallop.strides {
    <path
      class="hoofprint"
      d="M-5-5H0A5 5 0 0 1 0 5H-5"
      transform="{spot_of(lane.hoofprint(stride)).translation()} {end.turning()}"
    />
  }
}

pub view Landing(game: Game, horse: Horse, on.play: Move) {
  gallop = game.preview(horse) else return
  route = route_of(game.meadow, gallop)

  <g
    class="landing"
    role="presentation"
    transform={route[route.size - 1].translation()}
    on.click={on.play(:bolt(horse))}
  >
    <circle r="39"/>
    <g class="phantom"><WoodenHorse horse={horse}/></g>
    <rect x="-31" y="24" width="62" height="26" rx="13"/>
    <text y="43">"Bolt"</text>
  </g>
}

pub view ShiftArrows(game: Game, horse: Horse, on.play: Move, on.consider: Move?) {
  for way in Way.all {
    target = game.shift_target(horse, way) else continue
    degrees = F64(target.hour) * degrees_per_stall + (if way == :inward { 180.0 } else { 0.0 })
    <g
      class="shift shift-{way.name} side-{horse.side.name}"
      transform="{stall_spot(target).translation()} rotate({degrees})"
      role="presentation"
      on.click={on.play(:shift(horse, way))}
      on.pointerenter={on.consider(:shift(horse, way))}
      on.pointerleave={on.consider(none)}
    >
      <circle class="reach" r="27"/>
      <circle r="17"/>
      <path d="M0 8V-8M-7-1L0-8L7-1"/>
    </g>
  }
}

// Numbers the stalls that the horse will come to in the next few rounds, if it stays on its ring.
pub view RideAhead(game: Game, horse: Horse) {
  for rounds, stall in ride_ahead(game, horse) key rounds {
    if rounds > rounds_shown or game.stall(horse) == stall { continue }
    <g
      class="stop side-{horse.side.name}"
      data-rounds={rounds}
      transform={stall_spot(stall).translation()}
    >
      // The number steps aside for a horse that's in the stall now.
      <g class.aside={not game.is_free(stall)}>
        <circle r="15"/>
        <text y="5.5">"+{rounds}"</text>
      </g>
    </g>
  }
}

// Shows the ground that each grazing horse blocks, how long it will stay, and its empty seat.
pub view Pastures(game: Game, progress: F64) {
  for horse in Horse.all {
    :grazing(grazing) = game.place(horse) else continue
    <g class="pasture side-{horse.side.name}" transform={spot_of(grazing.spot).translation()}>
      <circle r={shying_distance}/>
      <text y="42">
        if grazing.rounds_left == 0 { "waiting" } else { {"●".repeat(grazing.rounds_left)} }
      </text>
    </g>
    seat = grazing.seat
    degrees = F64(seat.hour) * degrees_per_stall + ring_degrees(game, seat.ring, progress)
    <g
      class="seat side-{horse.side.name}"
      transform={on_clock(degrees, F64(seat.ring.radius)).translation()}
    >
      <circle r="15"/>
      <text y="5.5">"{horse.number}"</text>
    </g>
  }
}

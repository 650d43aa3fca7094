// Puts the whole picture together. All that can be clicked here also has a button in controls.stet,
// which is what a keyboard or a screen reader uses, and narration.stet says what it shows.
import ./carousel { all_stalls }
import ./figures { Emblem, WoodenHorse }
import ./game { Game }
import ./herd { Horse }
import ./meadow { Gate, fence_radius }
import ./motion { pose_between }
import ./platform { Platform }
import ./pose { spot_of, stall_spot }
import ./previews { Landing, Pastures, RideAhead, ShiftArrows, Track }
import ./scene
import ./scenery { Field, Gateway }
import ./session

const half_width = fence_radius + 92

pub view Board() {
  game = scene.game
  center = game.meadow.center

  <svg
    viewBox="{center.x - half_width} {center.y - half_width} {2 * half_width} {2 * half_width}"
    role="img"
    aria-label="The carousel in its meadow"
  >
    <g role="presentation" on.click={session.let_go()}>
      <Field meadow={game.meadow}/>
      <Platform game={game} progress={scene.progress} considered={session.considered}/>
      <Marks game={game}/>
      <Pastures game={game} progress={scene.progress}/>
      for gate in Gate.all {
        <Gateway meadow={game.meadow} gate={gate} is_open={game.is_open(gate)}/>
      }
    </g>
    if session.chosen is some(horse) {
      <Track game={game} horse={horse}/>
    }
    // A horse that bolts is drawn last, since it leaps over the others.
    for horse in Horse.all.sorted_by(is_bolting) { <Piece horse={horse}/> }
    if session.chosen is some(horse) {
      <Landing game={game} horse={horse} on.play={session.play(value)}/>
      <RideAhead game={with_considered_shift(game)} horse={horse}/>
      <ShiftArrows
        game={game}
        horse={horse}
        on.consider={session.consider(value)}
        on.play={session.play(value)}
      />
    }
  </svg>
}

fn with_considered_shift(game: Game) -> Game {
  var shifted = game
  if session.considered is some(:shift(horse, way)) { _ = shifted.play(:shift(horse, way)) }
  shifted
}

fn is_bolting(horse: Horse) -> Bool {
  after = scene.upcoming else return false
  scene.game.stall(horse) is not none and after.stall(horse) is none
}

view Piece(horse: Horse) {
  live pose = pose_between(scene.game, scene.upcoming else scene.game, horse, scene.progress)

  <g
    class="horse horse-{horse.name}"
    class.choosable={session.can_choose(horse)}
    class.ready={session.is_ready(horse)}
    class.chosen={session.chosen == horse}
    transform="{@pose.spot.translation()} scale({@pose.scale.to_fixed(2)})"
    role="presentation"
    on.click={session.choose(horse)}
  >
    <circle class="halo" r="31"/>
    <WoodenHorse horse={horse} turning={@pose.turning()}/>
  </g>
}

// The marks of the open gates, each with its lane. They stand still while the rings turn under
// them.
view Marks(game: Game) {
  for at, stall in all_stalls key at {
    gate = game.open_gate_from(stall) else continue
    <g class="gate-{gate.name}">
      <path
        class="lane"
        d="M{stall_spot(stall).pair()}L{spot_of(game.meadow.gate_point(gate)).pair()}"
      />
      <g class="mark" transform={stall_spot(stall).translation()}>
        <circle r="25"/>
        <Emblem gate={gate}/>
      </g>
    </g>
  }
}

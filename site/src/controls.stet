// The buttons for a turn: a horse and what to do with it, or a brake.
import icons { Icon }
import ./carousel { Ring, Way }
import ./figures { WoodenHorse }
import ./focus { TurnButton }
import ./game { Move }
import ./herd { Horse }
import ./scene
import ./session
import ./words

pub view Controls() {
  <fieldset>
    <legend>"Move a horse"</legend>
    <div class="tiles">
      for horse in session.seated_side.horses() { <HorseButton horse={horse}/> }
    </div>
    <div class="tiles moves">
      if session.chosen is some(horse) {
        <HorseMoves horse={horse}/>
      } else {
        <p>
          if session.playable_side is some(side) {
            // The tip knows nothing of a puzzle's goal, so it could mislead.
            if session.contest is :game(_) {
              {words.tip(scene.game, side)}
            } else {
              "Pick a horse to see what it can do."
            }
          } else if not session.is_over {
            "Hold on tight!"
          } else {
            "That was the last gallop."
          }
        </p>
      }
    </div>
  </fieldset>
  <fieldset>
    <legend>"Or brake a ring for this round"</legend>
    <div class="tiles">
      for ring in Ring.all {
        <MoveButton
          move={:brake(ring)}
          outlook={words.ring_outlook(scene.game, ring)}
          class="brake ring-{ring.name}"
          class.held={scene.game.brake(ring) == :held}
          aria-label="Brake the {ring.name} ring"
        >
          {ring.name}
        </MoveButton>
      }
    </div>
  </fieldset>
}

view HorseButton(horse: Horse) {
  <TurnButton
    ends_turn={false}
    class="tile mount side-{horse.side.name}"
    class.ready={session.is_ready(horse)}
    aria-label={horse.title}
    aria-description={words.description(scene.game, horse)}
    aria-pressed={session.chosen == horse}
    disabled={not session.can_choose(horse)}
    on.click={session.choose(horse)}
  >
    <svg viewBox="-38 -29 72 54" aria-hidden="true"><WoodenHorse horse={horse}/></svg>
    <b>{horse.title}</b>
    <small>{words.outlook(scene.game, horse)}</small>
  </TurnButton>
}

view HorseMoves(horse: Horse) {
  for way in Way.all {
    <MoveButton
      move={:shift(horse, way)}
      outlook={words.shift_outlook(scene.game, horse, way)}
      aria-label="Shift {way.name}"
    >
      <Icon name={if way == :inward { icons.shrink } else { icons.expand }}/>
      {way.name}
    </MoveButton>
  }
  <MoveButton
    move={:bolt(horse)}
    outlook={words.bolt_outlook(scene.game, horse)}
    class.ready={session.is_ready(horse)}
    aria-label="Bolt"
  >
    <Icon name={icons.zap}/>
    "Bolt"
  </MoveButton>
}

view MoveButton(move: Move, outlook: Str, children: view(), ...TurnButton) {
  <TurnButton
    ends_turn={true}
    class="tile"
    class.hinted={session.hint == move}
    aria-description={outlook}
    disabled={not session.can_play(move)}
    on.click={session.play(move)}
    on.pointerenter={session.consider(move)}
    on.pointerleave={session.consider(none)}
    on.focus={session.consider(move)}
    on.blur={session.consider(none)}
    ...
  >
    <b>children()</b>
    <small>{outlook}</small>
  </TurnButton>
}

// The score, and the latest moves.
import ./figures { Emblem }
import ./game { horses_to_win }
import ./herd { Side }
import ./scene
import ./session

pub view Scoreboard() {
  <div class="scores">
    <Score side={:children}/>
    <p class="round">"Round " <b>"{scene.game.rounds_played()}"</b></p>
    <Score side={:parents}/>
  </div>
}

view Score(side: Side) {
  live gates = scene.game.gates_of(side)

  <div
    class="score side-{side.name}"
    class.moving={(session.mover else scene.game.winner()) == side}
  >
    <b>{side.title}</b>
    <svg
      viewBox="-20 -20 124 40"
      role="img"
      aria-label="{side.title}: {@gates.size} of {horses_to_win}"
    >
      for at in 0..horses_to_win {
        <g transform="translate({at * 42} 0)">
          if @gates.get(at) is some(gate) {
            <g class="rosette gate-{gate.name}">
              <circle r="18"/><Emblem gate={gate} scale={0.9}/>
            </g>
          } else {
            <circle class="vacant" r="17"/>
          }
        </g>
      }
    </svg>
  </div>
}

pub view LatestMoves() {
  <div class="latest">
    if session.reports.is_empty() {
      <p class="no-moves">
        "When both sides have moved, each ring turns one stall for each of its chevrons."
      </p>
    }
    <ol role="log" aria-label="Latest moves">
      for at in max(session.reports.size - 2, 0)..session.reports.size {
        report = session.reports[at]
        <li class="side-{report.side.name}">{report.text}</li>
      }
    </ol>
  </div>
}

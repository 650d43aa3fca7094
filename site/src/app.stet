import ./board { Board }
import ./controls { Controls }
import ./scoreboard { LatestMoves, Scoreboard }
import ./session

view Page() {
  <main class="light">
    <header>
      <h1>"Bolt " <i>"from the"</i> " Carousel"</h1>
      <p>"The first to get three horses through the gates wins."</p>
    </header>
    <div class="stage"><Board/></div>
    <div class="booth">
      <Scoreboard/>
      <p class="prompt" role="status">{prompt()}</p>
      <Controls/>
      <LatestMoves/>
    </div>
  </main>
}

fn prompt() -> Text {
  if session.game.winner() is some(side) { return "The {side.name} win!" }
  side = session.game.mover() else return "The rings turn…"
  "Your move, {side.name}."
}

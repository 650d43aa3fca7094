// What shows over the carousel when a game is won.
import ./herd { Side }
import ./meadow { Gate }
import ./new_game { random_meadow }
import ./record { Setup }
import ./session

const confetti_count = 60

pub view Finale(winner: Side) {
  game = session.game

  if winner != session.setup.page_side { <Confetti/> }
  <section class="finale side-{winner.name}" aria-label="Result">
    <h2>"Hooray for the {winner.name}!"</h2>
    <p>"{game.score(winner)} gates to {game.score(winner.other())}, in {game.round} rounds."</p>
    <button
      class="primary"
      autofocus
      on.click={session.start(Setup { ..session.setup, meadow: random_meadow() })}
    >
      "Another meadow"
    </button>
    <button on.click={session.start(session.setup)}>"This one again"</button>
  </section>
}

view Confetti() {
  <div class="confetti" aria-hidden="true">
    for at in 0..confetti_count {
      <i
        class="gate-{Gate.all[at % Gate.all.size].name}"
        style.left="{at * 37 % 100}%"
        style.animation-delay="{at * 30}ms"
        style.animation-duration="{2400 + at * 530 % 1700}ms"
      ></i>
    }
  </div>
}

// What shows when a game is won or drawn, or a puzzle is over.
import ./attempt { Attempt }
import ./book { PuzzleNumber, puzzle_at }
import ./goal { Verdict }
import ./meadow { Gate }
import ./new_game { random_meadow }
import ./puzzles { StarBadge }
import ./record { Setup }
import ./scene
import ./session
import ./words

const confetti_count = 60

pub view Finale() {
  live winner = scene.game.winner()

  if @winner is some(side) and side != session.setup.page_side { <Confetti/> }
  <section class="finale of-game side-{@winner?.name else "neither"}" aria-label="Result">
    if @winner is some(side) {
      <h2>"Hooray for the {side.name}!"</h2>
    } else {
      <h2>"It's a draw!"</h2>
      <p>"The same position came up three times."</p>
    }
    <p>{words.final_score(scene.game)}</p>
    <button
      class="primary"
      autofocus
      on.click={session.start(Setup { ..session.setup, meadow: random_meadow() })}
    >
      "Another meadow"
    </button>
    <button on.click={session.start(session.setup)}>"This one again"</button>
  </section>
}

pub view PuzzleFinale(attempt: Attempt, verdict: Verdict) {
  live next = PuzzleNumber.of(attempt.puzzle + 1)
  live star = if verdict == :solved { attempt.award()?.star } else { none }
  live moves_on = verdict == :solved and @next is not none

  <section class="finale {verdict.name}" aria-label="Result">
    <h2>{words.outcome(verdict)}</h2>
    if @star is some(star) {
      <div class="prize"><StarBadge star={star}/></div>
      <p>{puzzle_at(attempt.puzzle).lesson}</p>
    }
    <button
      class.primary={not @moves_on}
      autofocus={not @moves_on}
      on.click={session.start_puzzle(attempt.puzzle)}
    >
      "Try again"
    </button>
    if @next is some(next) {
      <button class.primary={@moves_on} autofocus={@moves_on} on.click={session.start_puzzle(next)}>
        "Next puzzle"
      </button>
    }
  </section>
}

view Confetti() {
  <div class="confetti" aria-hidden="true">
    for at in 0..confetti_count {
      <i
        class="gate-{Gate.all[at % Gate.all.size].name}"
        style.left="{at * 37 % 100}%"
        style.animation-delay="{at * 30}ms"
        style.animation-duration="{2400 + at * 530 % 1700}ms"
      ></i>
    }
  </div>
}

import icons { Icon }
import ./board { Board }
import ./controls { Controls }
import ./finale { Finale, PuzzleFinale }
import ./focus { Prompt }
import ./help { Help }
import ./keys
import ./narration { Narration }
import ./new_game { NewGame }
import ./organ
import ./puzzles { Book, PuzzleHeading }
import ./scene
import ./scoreboard { LatestMoves, Scoreboard }
import ./session
import ./words

// The button that was pressed can't do this, since a control that's been removed may not scroll.
task scroll_to_board {
  run while session.arrivals > 0
  restart on session.arrivals

  Window.scroll("html", 0, 0)
}

view Page() {
  var is_setting_up = false
  var shows_help = false
  var shows_book = false

  <main class="light" on.keydown={keys.press(event)}>
    <header>
      if session.contest is :puzzle(attempt, goal) {
        <PuzzleHeading number={attempt.puzzle} goal={goal}/>
      } else {
        <h1>"Bolt " <i>"from the"</i> " Carousel"</h1>
        <p>"The first to get three horses through the gates wins."</p>
      }
    </header>
    <div class="stage"><Board/><Narration/></div>
    if session.contest is :puzzle(attempt, _) and session.verdict is some(verdict) {
      <PuzzleFinale attempt={attempt} verdict={verdict}/>
    } else if session.is_over {
      <Finale/>
    }
    <div class="booth">
      if scene.game.times_seen == 2 and not scene.game.is_over() {
        <p class="repeat" role="alert">
          "This position has come up twice. A third time is a draw."
        </p>
      }
      <Scoreboard/>
      <Prompt class="prompt">{words.prompt(scene.game, session.cues)}</Prompt>
      <Controls/>
      <LatestMoves/>
    </div>
    <footer>
      <button class="corner undo" disabled={not session.can_undo} on.click={session.undo()}>
        <Icon name={icons.undo_2}/>"Undo"
      </button>
      <button
        class="corner hint"
        disabled={session.playable_side is none}
        on.click={session.suggest()}
      >
        <Icon name={icons.lightbulb}/>"Hint"
      </button>
      <button class="corner puzzles" on.click={@shows_book = true}>
        <Icon name={icons.puzzle}/>"Puzzles"
      </button>
      <button on.click={@is_setting_up = true}><Icon name={icons.ticket}/>"New game"</button>
      <button on.click={@shows_help = true}><Icon name={icons.book_open}/>"Rules"</button>
      <button aria-label="Sound" aria-pressed={organ.is_on} on.click={organ.toggle()}>
        <Icon name={if organ.is_on { icons.volume_2 } else { icons.volume_x }}/>
      </button>
      <p class="setup">{words.setup_line(session.contest)}</p>
    </footer>
    if @shows_help { <Help on.close={@shows_help = false}/> }
    if @shows_book {
      <Book
        on.pick={
          session.start_puzzle(value)
          @shows_book = false
        }
        on.close={@shows_book = false}
      />
    }
    if @is_setting_up {
      <NewGame
        current={session.setup}
        on.start={
          session.start(value)
          @is_setting_up = false
        }
        on.close={@is_setting_up = false}
      />
    }
  </main>
}

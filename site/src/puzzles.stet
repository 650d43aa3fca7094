// The book to pick a puzzle from, and the heading over the one that's being played.
import widgets/dialog
import ./book { PuzzleNumber, puzzle_at, puzzle_count }
import ./goal { Aim, Goal }
import ./session
import ./words

table chapter_title(aim: Aim) -> Str {
  :get_home => "Get a horse home"
  :keep_out => "Keep them out"
  :win      => "Win the game"
}

pub view Book(on.pick: PuzzleNumber, on.close) {
  <dialog.Dialog aria-label="The puzzle book" class="book" on.close={on.close()}>
    <h2 tabindex="-1" autofocus>"The puzzle book"</h2>
    for aim in Aim.all {
      <section>
        <h3>{chapter_title(aim)}</h3>
        for number in 1..=puzzle_count {
          if puzzle_at(number).aim == aim { <Entry number={number} on.click={on.pick(number)}/> }
        }
      </section>
    }
    <footer><button on.click={on.close()}>"Close"</button></footer>
  </dialog.Dialog>
}

fn numbered_title(number: PuzzleNumber) -> Text { "{number}. {puzzle_at(number).title}" }

view Entry(number: PuzzleNumber, ...button) {
  <button
    class="entry"
    aria-label={numbered_title(number)}
    aria-current={session.puzzle == number}
    ...
  >
    <b>{numbered_title(number)}</b>
  </button>
}

pub view PuzzleHeading(number: PuzzleNumber, goal: Goal) {
  <div class="heading">
    <h1>{numbered_title(number)}</h1>
    <button class="small" on.click={session.return_to_game()}>"Back to my game"</button>
  </div>
  <p class="goal" aria-live="polite">
    <b>{words.challenge(goal)}</b>
    <span>"{goal.moves_left(session.game).with_noun("move", "moves")} left"</span>
  </p>
}

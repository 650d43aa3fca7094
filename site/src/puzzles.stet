// The book to pick a puzzle from, and the heading over the one that's being played.
import icons { Icon }
import widgets/dialog
import ./book { PuzzleNumber, puzzle_at, puzzle_count }
import ./goal { Aim, Goal }
import ./scene
import ./session
import ./stars { Star, best_star, solved_count }
import ./trophies
import ./words

table chapter_title(aim: Aim) -> Str {
  :get_home => "Get a horse home"
  :keep_out => "Keep them out"
  :win      => "Win the game"
}

pub view Book(on.pick: PuzzleNumber, on.close) {
  <dialog.Dialog aria-label="The puzzle book" class="book" on.close={on.close()}>
    <div class="cover">
      <h2 tabindex="-1" autofocus>"The puzzle book"</h2>
      <p>"{solved_count(trophies.awards)} of {puzzle_count} solved"</p>
    </div>
    for aim in Aim.all {
      <section>
        <h3>{chapter_title(aim)}</h3>
        for number in 1..=puzzle_count {
          if puzzle_at(number).aim == aim { <Entry number={number} on.click={on.pick(number)}/> }
        }
      </section>
    }
    <footer><button on.click={on.close()}>"Close"</button></footer>
  </dialog.Dialog>
}

fn numbered_title(number: PuzzleNumber) -> Text { "{number}. {puzzle_at(number).title}" }

view Entry(number: PuzzleNumber, ...button) {
  live star = best_star(trophies.awards, number)

  <button
    class="entry"
    aria-label={numbered_title(number)}
    aria-description={@star?.title else "No star yet"}
    aria-current={session.contest is :puzzle(attempt, _) and attempt.puzzle == number}
    ...
  >
    <b>{numbered_title(number)}</b>
    if @star is some(star) { <StarBadge star={star}/> } else { <small>"No star yet"</small> }
  </button>
}

// A silver star is only half filled, for someone who can't go by the colors.
pub view StarBadge(star: Star) {
  <span class="star {star.name}">
    <Icon name={icons.star}/>
    if star == :silver { <Icon name={icons.star_half}/> }
    <small>{star.title}</small>
  </span>
}

pub view PuzzleHeading(number: PuzzleNumber, goal: Goal) {
  <div class="heading">
    <h1>{numbered_title(number)}</h1>
    <button class="small" on.click={session.return_to_game()}>"Back to my game"</button>
  </div>
  <p class="goal" aria-live="polite">
    <b>{words.challenge(goal)}</b>
    <span>"{goal.moves_left(scene.game).with_noun("move", "moves")} left"</span>
  </p>
}

// The board in words, for a screen reader. It isn't a live region, so it's read only on request.
import ./herd { Horse }
import ./scene
import ./words

pub view Narration() {
  <section class="sr-only" aria-label="The board in words">
    <h2>"The horses"</h2>
    <ul>
      for horse in Horse.all { <li>{words.horse_line(scene.game, horse)}</li> }
    </ul>
    <h2>"The marks"</h2>
    <ul>
      for line in words.mark_lines(scene.game) { <li>{line}</li> }
    </ul>
  </section>
}

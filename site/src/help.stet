// The rules, as a player reads them.
import icons { Icon }
import widgets/dialog
import widgets/shortcuts
import ./carousel { Ring }
import ./figures { Emblem, WoodenHorse }
import ./game { grazing_rounds }
import ./keys

pub view Help(on.close) {
  <dialog.Dialog aria-label="How to play" class="help" on.close={on.close()}>
    <h2 tabindex="-1" autofocus>"How to play"</h2>
    <p>
      "Get three of your four horses through the gates. "
      "There are five gates, and each takes just one horse."
    </p>
    <Diagram/>
    <p>"In each round the children take a turn, and then the parents. A turn is one of these:"</p>
    <dl>
      <dt><Icon name={icons.expand}/>"Shift"</dt>
      <dd>"Step a horse to the free stall beside it, on the next ring in or out."</dd>
      <dt><Icon name={icons.hand}/>"Brake"</dt>
      <dd>"Hold a ring still for this round. Its brake then has to cool for a round."</dd>
      <dt><Icon name={icons.zap}/>"Bolt"</dt>
      <dd>
        "Gallop straight ahead: {Ring.inner.strides} strides from the inner ring, "
        "{Ring.middle.strides} from the middle and {Ring.outer.strides} from the outer. "
        "The hoofprints show just where it ends."
      </dd>
    </dl>
    <p>
      <b>"Then the rings turn,"</b>
      " a stall for each chevron on their floors. "
      "The marks stay put, so aim to be on one after the rings have turned. "
      "“Moon in 2” means that a horse will be on the Moon mark in two rounds, "
      "unless its ring is braked. "
      "“No mark” means that it has to change rings to reach one."
    </p>
    <p>
      <b>"A horse that misses the gates grazes,"</b>
      " and stops any gallop that steps into its circle. "
      "After {grazing_rounds} rounds it trots back to its seat, or waits until that's free. "
      "So a short bolt from the inner ring can spoil a rival's run."
    </p>
    <p>
      <b>"A position that comes up three times is a draw,"</b>
      " whatever the score. Positions are compared at the start of each round. "
      "They're the same if each horse is in the same place, and the same brakes are cooling. "
      "For a grazing horse, that's the same spot, seat and rounds left."
    </p>
    <p>
      <b>"A head start evens things up."</b>
      " Give it to either side in “New game”, and its horses 3 and 4 begin on the middle ring, "
      "each at its usual o'clock. If that stall is taken, the horse stays on the inner ring. "
      "It costs no turn, and can't be undone."
    </p>
    <p>
      <b>"Puzzles teach the game."</b>
      " Each gives you up to three moves to get a horse home, keep the other side out, or win. "
      "Only one first move works, the page defends perfectly, and there are no draws. "
      "Solving it earns a gold star, or a silver one if that try used Hint or Undo, "
      "and you keep your best. Your game waits until you choose “Back to my game”."
    </p>
    <details class="wide-only">
      <summary>"Keys"</summary>
      <shortcuts.Sheet commands={keys.commands}/>
    </details>
    <footer><button class="primary" on.click={on.close()}>"Let's ride"</button></footer>
  </dialog.Dialog>
}

view Diagram() {
  <svg
    class="diagram gate-sun"
    viewBox="0 0 460 110"
    role="img"
    aria-label="A horse rides to a mark, and bolts from there to its gate"
  >
    <rect width="460" height="110" rx="12"/>
    <path class="ride" d="M108 45H168m-8-7l8 7l-8 7"/>
    <path class="lane" d="M205 45H380"/>
    <g transform="translate(62 47)"><WoodenHorse horse={:pip}/></g>
    <g transform="translate(205 45)"><circle r="23"/><Emblem gate={:sun}/></g>
    <g transform="translate(392 45)">
      <path class="pen" d="M-30-28H0a28 28 0 0 1 0 56H-30Z"/>
      <Emblem gate={:sun} scale={1.3}/>
    </g>
    <text x="62" y="96">"Ride"</text>
    <text x="205" y="96">"to a mark,"</text>
    <text x="372" y="96">"then bolt to its gate."</text>
  </svg>
}

// Keeps the keyboard's place from one turn to the next. None of a turn's buttons can be pressed
// while a move plays out, so the focus waits on the prompt, and then goes to the first that can be.
import browser
import ./session

// The line that says whose turn it is. It takes the focus only when that's put there, and not by
// Tab.
pub view Prompt(children: view(), ...p) {
  <p id="prompt" role="status" tabindex="-1" ...>children()</p>
}

// One of a turn's buttons. Those that only pick a horse don't end the turn.
pub view TurnButton(ends_turn: Bool, children: view(), ...button) {
  var is_pointed_at = false

  // A screen reader may pass Enter on as a click, but then no pointer is on the button.
  fn press(click: PointerEvent) {
    is_by_pointer = click.click_count > 0 and (click.touch or @is_pointed_at)
    if ends_turn and not is_by_pointer { wait_on_prompt() }
  }

  <button
    data-turn-button=""
    on.click={press(event)}
    on.pointerenter={@is_pointed_at = true}
    on.pointerleave={@is_pointed_at = false}
    ...
  >
    children()
  </button>
}

// Window.focus would ignore a button that its own press removes, as a shift's or a bolt's is.
fn wait_on_prompt() { document.element("p#prompt").focus(prevent_scroll: true) }

task pass_to_next_turn {
  run while session.playable_side is not none

  is_waiting = Window.find("#prompt", "id").any(((_, has_focus)) => has_focus)
  if is_waiting { Window.focus_match("[data-turn-button]:enabled", 0) }
}

// Keeps the keyboard's place from one turn to the next. None of a turn's buttons can be pressed
// while a move plays out, so the focus waits on the prompt.
import browser
import ./session

// Window.focus would ignore a button that its own press removes, as a shift's or a bolt's is.
pub fn wait_on_prompt() { document.element("p#prompt").focus(prevent_scroll: true) }

task pass_to_next_turn {
  run while session.playable_side is not none

  is_waiting = Window.find("#prompt", "id").any(((_, has_focus)) => has_focus)
  if is_waiting { Window.focus_match(".tile:enabled", 0) }
}

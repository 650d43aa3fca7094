// What the page says about horses, rings, moves and turns.
import ./book { puzzle_at }
import ./carousel { Ring, Stall, Way, all_stalls }
import ./contest { Contest }
import ./gallop { Ending }
import ./game { Game, Move }
import ./goal { Goal, Verdict }
import ./herd { Horse, Side }
import ./meadow { Gate }
import ./record { Setup }
import ./threats { Threat, most_urgent_threat }
import ./timetable { next_alignment }

// What lies ahead for a horse that's left alone.
pub fn outlook(game: Game, horse: Horse) -> Text {
  match game.place(horse) {
    :home(_) => "Home"
    :grazing(grazing) if grazing.rounds_left == 0 => "Seat taken"
    :grazing(grazing) => "Back in {grazing.rounds_left}"
    :riding(_) => {
      alignment = next_alignment(game, horse) else return "No mark"
      if alignment.rounds > 0 { return "{alignment.gate.title} in {alignment.rounds}" }
      if game.can_score(horse) { "{alignment.gate.title} now!" } else { "Blocked" }
    }
  }
}

fn ring_and_hour(stall: Stall) -> Text {
  "the {stall.ring.name} ring at {(stall.hour + 11) % 12 + 1} o'clock"
}

fn whereabouts(game: Game, horse: Horse) -> Text {
  match game.place(horse) {
    :riding(stall) => "On {ring_and_hour(stall)}"
    :grazing(_) => "In the meadow"
    :home(gate) => "Through the {gate.title} gate"
  }
}

// These three are for someone who can't see the picture.
pub fn description(game: Game, horse: Horse) -> Text {
  "{whereabouts(game, horse)}. {outlook(game, horse)}"
}

pub fn horse_line(game: Game, horse: Horse) -> Text {
  owners = if horse.side == :children { "children's" } else { "parents'" }
  line = "The {owners} {horse.title}: {description(game, horse)}"
  :grazing(grazing) = game.place(horse) else return line
  "{line}. Its seat is on {ring_and_hour(grazing.seat)}"
}

pub fn mark_lines(game: Game) -> List<Text> {
  var marks = all_stalls.filter_map(stall => game.open_gate_from(stall).map(gate => (gate, stall)))
  marks.sort_by(((gate, _)) => Int(gate))
  marks.map(((gate, stall)) => "{gate.title} mark: On {ring_and_hour(stall)}")
}

pub fn shift_outlook(game: Game, horse: Horse, way: Way) -> Text {
  var shifted = copy game
  if shifted.play(:shift(horse, way)) { return outlook(shifted, horse) }
  if game.stall(horse)?.beside(way) is none { "No ring there" } else { "Stall taken" }
}

pub fn bolt_outlook(game: Game, horse: Horse) -> Text {
  gallop = game.preview(horse) else return "No room to land"
  match gallop.ending {
    :through(gate) => "{gate.title} gate!"
    :at_taken_gate(_) => "Gate is shut"
    :at_fence => "Stops at fence"
    :at_horse => "Blocked"
    :tired => "Falls short"
  }
}

pub fn ring_outlook(game: Game, ring: Ring) -> Text {
  rate = game.meadow.rate(ring)
  match game.brake(ring) {
    :held => "Braked"
    :cooling => "Brake cooling"
    :off => "{if rate > 0 { "↻" } else { "↺" }} {rate.abs()} a round"
  }
}

// The most pressing thing that a side should know before it picks a horse.
pub fn tip(game: Game, side: Side) -> Text {
  if side.horses().first_where(horse => game.can_score(horse)) is some(ready) {
    return "{ready.title} is on a mark, with a clear run. Pick {ready.title}, and bolt!"
  }

  if most_urgent_threat(game, side) is some(threat) { return warning(threat) }
  "Steer a horse onto a colored mark, then bolt through that mark's gate."
}

fn warning(threat: Threat) -> Text {
  (rival, mark) = (threat.rival.title, "the {threat.gate.title} mark")
  match threat.approach {
    :on_mark => "Look out! {rival} is on {mark}."
    :riding_on => "Look out! {rival} will be on {mark} next round."
    :due_back => "Look out! {rival} will be back on {mark} next round."
  }
}

// The winner's gates come first, or the children's in a draw.
pub fn final_score(game: Game) -> Text {
  first = game.winner() else Side.children
  gates = game.score(first).with_noun("gate", "gates")
  "{gates} to {game.score(first.other())}, in {game.rounds_played()} rounds."
}

// What the prompt has to know of the turn, besides the game. session.stet says what each one is.
pub data Cues {
  hint: Move?,
  is_hopeless: Bool,
  verdict: Verdict?,
  playable_side: Side?,
  page_side: Side?,
}

pub fn prompt(game: Game, cues: Cues) -> Text {
  if cues.hint is some(move) { return advice(move) }
  if cues.is_hopeless { return "It can't be done from here. Try Undo." }
  if cues.verdict is some(verdict) { return outcome(verdict) }
  if game.winner() is some(side) { return "The {side.name} win!" }
  if game.is_drawn() { return "It's a draw!" }
  if cues.playable_side is some(side) { return "Your move, {side.name}." }
  side = game.mover() else return "The rings turn…"
  if side == cues.page_side { "The {side.name} take their turn…" } else { "One moment…" }
}

pub fn setup_line(contest: Contest) -> Text {
  match contest {
    :game(record) => game_line(record.setup)
    :puzzle(attempt, _) => "Puzzle {attempt.puzzle}, on meadow {puzzle_at(attempt.puzzle).meadow}"
  }
}

fn game_line(setup: Setup) -> Text {
  players = if setup.page_side is none {
    "for two players"
  } else {
    "against a {setup.skill.name} page"
  }

  line = "Meadow {setup.meadow}, {players}"
  side = setup.head_start else return line
  "{line}, with a head start for the {side.name}"
}

pub fn challenge(goal: Goal) -> Text {
  moves = goal.move_limit.with_noun("move", "moves")
  match goal.aim {
    :get_home => "Get a horse home in {moves}."
    :keep_out => "Keep the {goal.side.other().name} out for {moves}."
    :win => "Win in {moves}."
  }
}

pub table outcome(verdict: Verdict) -> Str {
  :solved => "Solved!"
  :failed => "Not this time."
}

fn advice(move: Move) -> Text {
  match move {
    :shift(horse, way) => "Try shifting {horse.title} {way.name}."
    :brake(ring) => "Try braking the {ring.name} ring."
    :bolt(horse) => "Try letting {horse.title} bolt."
  }
}

// Tells of a move in the past tense, given the game as it was before the move.
pub fn report(game: Game, move: Move) -> Text {
  match move {
    :shift(horse, way) => "{horse.title} shifted {way.name}."
    :brake(ring) => "The {game.mover()?.name else never} braked the {ring.name} ring."
    :bolt(horse) => "{horse.title} bolted{ending_words(game.preview(horse)?.ending else never)}"
  }
}

fn ending_words(ending: Ending) -> Text {
  match ending {
    :through(gate) => " through the {gate.title} gate!"
    :at_taken_gate(gate) => ", but the {gate.title} gate was shut."
    :at_fence => ", and stopped at the fence."
    :at_horse => ", and pulled up at a grazing horse."
    :tired => ", and stopped to graze."
  }
}

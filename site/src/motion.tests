import ./deal { MeadowNumber, deal }

fn expect_no_jumps(before: Game, after: Game) {
  for horse in Horse.all {
    var last = pose_of(before, horse).spot
    for frame in 0..=20 {
      spot = pose_between(before, after, horse, F64(frame) / 20.0).spot
      expect (spot - last).length() < (if frame == 0 { 2.0 } else { 40.0 })
      last = spot
    }

    expect (pose_of(after, horse).spot - last).length() < 2.0
  }
}

test "every horse goes smoothly from where it was to where the rules put it" (
  number: MeadowNumber,
  picks: [u8; 16],
) {
  var game = deal(number)
  for pick in picks {
    if game.is_over() { return }
    before = copy game
    moves = game.legal_moves()
    if game.are_rings_due() {
      game.turn_rings()
    } else {
      expect game.play(moves[Int(pick) % moves.size])
    }

    expect_no_jumps(before, game)
  }
}

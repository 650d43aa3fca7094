// The rings repeat, so it's known in advance when each stall will line up with each gate.
import ./carousel { Stall, Way, all_stalls, stalls_per_ring }
import ./gallop { gate_from }
import ./game { Game }
import ./herd { Horse }
import ./meadow { Gate, Meadow }

// The fewest rounds in which a horse could get from each stall to a mark of each gate, if it had
// the carousel to itself.
pub type Timetable { rounds: List<List<Int>> }

const out_of_reach = 99

pub fn Timetable.new(meadow: Meadow) -> Timetable {
  columns = Gate.all.map(gate => rounds_from_each_stall(meadow, gate))
  Timetable { rounds: all_stalls.map(stall => columns.map(column => column[index_of(stall)])) }
}

// Has a number for each gate, in the order of Gate.all.
pub fn Timetable.rounds_from(self, stall: Stall) -> [Int] { @rounds[index_of(stall)] }

fn index_of(stall: Stall) -> Int { Int(stall.ring) * stalls_per_ring + stall.hour }

fn rounds_from_each_stall(meadow: Meadow, gate: Gate) -> List<Int> {
  var rounds =
    all_stalls.map(stall => if gate_from(meadow, stall) == gate { 0 } else { out_of_reach })
  for _ in all_stalls {
    for at, stall in all_stalls {
      for next in next_stalls(meadow, stall) {
        rounds[at] = min(rounds[at], rounds[index_of(next)] + 1)
      }
    }
  }

  rounds
}

// The stalls that a horse can come to in one round, with or without a shift.
fn next_stalls(meadow: Meadow, stall: Stall) -> List<Stall> {
  var starts = Way.all.filter_map(way => stall.beside(way))
  starts.push(stall)
  starts.map(start => start.advanced(meadow.rate(start.ring)))
}

// The stalls that a horse will ride through if it's left alone, one for each round, beginning with
// this one. It goes on for long enough to come to every stall that the horse ever will.
pub fn ride_ahead(game: Game, horse: Horse) -> List<Stall> {
  now = game.stall(horse) else return []
  var stall = game.carried(now)
  var stalls: List<Stall> = [now, stall]
  for _ in 1..stalls_per_ring {
    stall = stall.advanced(game.meadow.rate(now.ring))
    stalls.push(stall)
  }

  stalls
}

pub data Alignment { gate: Gate, rounds: Int }

// The next time that a horse that's left alone will be on an open gate's mark at its side's turn.
pub fn next_alignment(game: Game, horse: Horse) -> Alignment? {
  has_moved = game.turn == :rings or (game.turn == :side(:parents) and horse.side == :children)
  for rounds, stall in ride_ahead(game, horse) {
    if rounds == 0 and has_moved { continue }
    if game.open_gate_from(stall) is some(gate) { return Alignment { gate, rounds } }
  }

  none
}

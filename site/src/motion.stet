// Where things are drawn on their way from one state of the game to the next.
import math { pi }
import ./carousel { Ring, Stall }
import ./game { Game }
import ./herd { Horse }
import ./pose { Pose, Spot, degrees_per_stall, on_clock, pose_of, route_of }

const leap_length = 110.0
const leap_height = 0.3

// `progress` goes from 0 to 1.
pub fn pose_between(before: Game, after: Game, horse: Horse, progress: F64) -> Pose {
  match (before.stall(horse), after.stall(horse)) {
    (some(from), some(to)) if from != to => ride(before, from, to, eased(progress))
    (some(_), none) =>
      run_along(route_of(before.meadow, before.preview(horse) else never), progress)
    (none, some(_)) =>
      run_along([pose_of(before, horse).spot, pose_of(after, horse).spot], progress)
    else => pose_of(before, horse)
  }
}

// All of a ring's stalls look alike, so its floor can start again from 0 in each round.
pub fn ring_degrees(before: Game, ring: Ring, progress: F64) -> F64 {
  if before.turn != :rings { return 0.0 }
  F64(before.advance(ring)) * degrees_per_stall * eased(progress)
}

fn eased(progress: F64) -> F64 { progress * progress * (3.0 - 2.0 * progress) }

fn ride(game: Game, from: Stall, to: Stall, progress: F64) -> Pose {
  // No ring goes half way round at once, so the shorter way is the right one.
  hours = (to.hour - from.hour + 6).floor_mod(12) - 6
  degrees = (F64(from.hour) + F64(hours) * progress) * degrees_per_stall
  radius = F64(from.ring.radius) + F64(to.ring.radius - from.ring.radius) * progress
  rate = game.meadow.rate(if progress < 0.5 { from.ring } else { to.ring })
  Pose { spot: on_clock(degrees, radius), heading: on_clock(degrees + 90.0, F64(rate)) }
}

fn run_along(route: [Spot], progress: F64) -> Pose {
  legs = List.filled_by(route.size - 1, at => route[at + 1] - route[at])
  length = legs.sum(leg => leg.length())
  leaps = (length / leap_length).ceil()
  scale = 1.0 + leap_height * (progress * leaps * pi).sin().abs()

  var left = length * progress
  for at, leg in legs {
    if left < leg.length() {
      return Pose { spot: route[at] + leg * (left / leg.length()), heading: leg, scale }
    }

    left -= leg.length()
  }

  Pose { spot: route[route.size - 1] }
}

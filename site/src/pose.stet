// Turns the rules' places into positions in the picture.
import math { pi }
import ./carousel { Stall }
import ./gallop { Gallop }
import ./game { Game }
import ./geometry { Point }
import ./herd { Horse }
import ./meadow { Gate, Meadow, stall_point }

pub const degrees_per_stall = 30.0

// A horse that's home stands in a pen this far beyond its gate.
pub const pen_distance = 40.0

pub data Spot { x: F64, y: F64 }
pub Spot is vector

pub fn spot_of(point: Point) -> Spot { Spot { x: F64(point.x), y: F64(point.y) } }

// The angle is measured as on a clock, from the top.
pub fn on_clock(degrees: F64, radius: F64) -> Spot {
  radians = degrees * pi / 180.0
  Spot { x: radians.sin(), y: -radians.cos() } * radius
}

pub fn Spot.length(self) -> F64 { (@x * @x + @y * @y).sqrt() }
pub fn Spot.degrees(self) -> F64 { @y.atan2(@x) * 180.0 / pi }
pub fn Spot.pair(self) -> Text { "{@x.to_fixed(1)} {@y.to_fixed(1)}" }
pub fn Spot.translation(self) -> Text { "translate({@pair()})" }

// A horse is drawn at a larger `scale` while it leaps.
pub data Pose { spot: Spot, heading: Spot = Spot { x: 1.0, y: 0.0 }, scale: F64 = 1.0 }

// A horse is drawn facing right. One that heads left is mirrored, so that it's never upside down.
pub fn Pose.turning(self) -> Text {
  mirror = if @heading.x < 0.0 { " scale(1 -1)" } else { "" }
  "rotate({@heading.degrees().to_fixed(1)}){mirror}"
}

pub fn way_out(meadow: Meadow, gate: Gate) -> Spot {
  offset = spot_of(meadow.gate_point(gate).minus(meadow.center))
  offset / offset.length()
}

pub fn pen_spot(meadow: Meadow, gate: Gate) -> Spot {
  spot_of(meadow.gate_point(gate)) + way_out(meadow, gate) * pen_distance
}

pub fn pose_of(game: Game, horse: Horse) -> Pose {
  match game.place(horse) {
    :riding(stall) => riding_pose(game.meadow, stall)
    :grazing(grazing) => Pose { spot: spot_of(grazing.spot) }
    :home(gate) => Pose { spot: pen_spot(game.meadow, gate) }
  }
}

fn riding_pose(meadow: Meadow, stall: Stall) -> Pose {
  Pose { spot: stall_spot(stall), heading: spot_of(meadow.lane(stall).heading) }
}

pub fn stall_spot(stall: Stall) -> Spot { spot_of(stall_point(stall)) }

// The corners of a gallop's path, from its stall to where the horse will stand.
pub fn route_of(meadow: Meadow, gallop: Gallop) -> List<Spot> {
  start = stall_spot(gallop.from)
  :through(gate) = gallop.ending else return [start, spot_of(gallop.landing)]
  [start, spot_of(gallop.landing), spot_of(meadow.gate_point(gate)), pen_spot(meadow, gate)]
}

// The picture's preview is this route, and the horse comes to rest at the very end of it.
pub proof fn a_bolt_ends_on_its_route(game: Game, horse: Horse) {
  claim if game.preview(horse) is some(shown) and game.after_move(:bolt(horse)) returns after {
    route = route_of(game.meadow, shown)
    identical(pose_of(after, horse).spot, route[route.size - 1])
  }
}

// A staircase seen from above: two flights that turn around a post, with a doorway across the outer
// corner and a radiator on the outer wall. Its points are positions on the page.
import math { pi, tau }
import random { Rng }
import ./dice
import ./geometry { Bounds, Line, Point, Polygon, arc, direction, point }

pub const wall_thickness = 8.0

// The doorframe's thickness, and how far it narrows the way into the room on each side.
pub const frame_depth = 5.0
const frame_reach = 3.0

// The stairs fill the page's width, below its heading.
const plan_width = 188.0
const plan_center = point(105.0, 158.0)
const long_flight_length = 118.0

const room_names: List<Text> = ["loo", "box room", "nursery", "study", "Nan's room", "bathroom"]

// A rectangle of floor, seen from the middle of its near side. `ahead` has a length of 1.
pub data Patch { near: Point, ahead: Point, width: F64, length: F64 }

// The point that's `forward` mm into the patch, and `sideways` mm off its center line.
pub fn Patch.at(self, forward: F64, sideways: F64) -> Point {
  @near + @ahead * forward + @ahead.perpendicular() * sideways
}

pub fn Patch.forward_of(self, p: Point) -> F64 { (p - @near).dot(@ahead) }
pub fn Patch.sideways_of(self, p: Point) -> F64 { @ahead.cross(p - @near) }

pub fn Patch.outline(self) -> Polygon {
  half = @width / 2.0
  Polygon { corners: [@at(0.0, -half), @at(@length, -half), @at(@length, half), @at(0.0, half)] }
}

fn Patch.mapped(self, move: fn(Point) -> Point) -> Patch {
  Patch { ..self, near: move(@near), ahead: move(@near + @ahead) - move(@near) }
}

pub data Stairs {
  lower: Patch,  // Each flight runs from its open end to the post.
  upper: Patch,
  room: Patch,  // This runs from the threshold to the back wall, and is as wide as the doorway.
  room_name: Text,
  radiator: Patch,  // This runs from the wall into the channel.
  post: Point,
  post_radius: F64,
  walls: List<Polygon>,  // These include the post and the radiator.
}

pub fn Stairs.random(edit rng: Rng) -> Stairs {
  var stairs = around_origin(edit rng)
  mirror = point(dice.one_of(edit rng, [1.0, -1.0]), dice.one_of(edit rng, [1.0, -1.0]))

  // Turning the plan upside down swaps the flights, so that the way up is always up the page.
  if mirror.y < 0.0 { swap(edit stairs.lower, edit stairs.upper) }
  center = stairs.bounds().center()
  stairs.mapped(p => (p - center) * mirror + plan_center)
}

pub fn Stairs.bounds(self) -> Bounds { Bounds.of(@walls.flat_map(wall => wall.corners)) }

// The width of the way between the post and the radiator.
pub fn Stairs.pinch(self) -> F64 {
  @radiator.forward_of(@post) - @radiator.length - @post_radius
}

// How far up the stairs a point is, along both flights together. Only differences mean anything.
pub fn Stairs.climb(self, p: Point) -> F64 { @lower.forward_of(p) - @upper.forward_of(p) }

// The shortest distance from a shape to the walls, which is 0 if it overlaps one.
pub fn Stairs.gap_to(self, shape: Polygon) -> F64 {
  var least = F64.infinity()
  for wall in @walls { least = min(least, wall.gap_to(shape)) }
  least
}

// The distance from a point to the walls. It's negative inside one.
pub fn Stairs.room_at(self, p: Point) -> F64 {
  var least = F64.infinity()
  for wall in @walls { least = min(least, -wall.depth(p)) }
  least
}

fn Stairs.mapped(self, move: fn(Point) -> Point) -> Stairs {
  Stairs {
    lower: @lower.mapped(move),
    upper: @upper.mapped(move),
    room: @room.mapped(move),
    room_name: @room_name,
    radiator: @radiator.mapped(move),
    post: move(@post),
    post_radius: @post_radius,
    walls: @walls.map(wall => Polygon { corners: wall.corners.map(p => move(p)) }),
  }
}

// Builds stairs with the post at the origin, the lower flight below it and the upper to its right.
// Seen from their open ends, the lower has the outer wall on its negative side, and the upper on
// its positive side.
fn around_origin(edit rng: Rng) -> Stairs {
  skew = dice.between(edit rng, 0.0, 11.0).to_radians()
  (up, right) = (point(0.0, -1.0), direction(skew))
  post_radius = dice.between(edit rng, 8.0, 10.0)
  radiator_depth = dice.between(edit rng, 6.5, 8.5)
  is_radiator_low = rng.chance(0.5)

  // The radiator faces the post. That pinch is what can stop a wardrobe that's smaller than the
  // winner.
  pinch = dice.between(edit rng, 42.0, 46.0)
  (pinched, plain) = (pinch + post_radius + radiator_depth, dice.between(edit rng, 56.0, 62.0))
  (lower_width, upper_width) = if is_radiator_low { (pinched, plain) } else { (plain, pinched) }
  lower_face = Line { through: point(-lower_width, 0.0), along: up }
  upper_face = Line { through: -right.perpendicular() * upper_width, along: right }

  // The threshold cuts off the corner where the two outer walls would meet.
  across = direction(-dice.between(edit rng, 35.0, 46.0).to_radians())
  door_width = dice.between(edit rng, 46.0, 51.0)
  shifted_face = Line { through: lower_face.through + across * door_width, along: up }
  room = Patch {
    near: shifted_face.meet(upper_face) - across * (door_width / 2.0),
    ahead: -across.perpendicular(),
    width: door_width,
    length: dice.between(edit rng, 41.0, 48.0),
  }

  // The upper flight takes what's left of the page's width.
  leftmost = room.at(room.length + wall_thickness, -door_width / 2.0 - frame_reach - wall_thickness)
  overhang = max(right.y * (upper_width + wall_thickness), -right.y * wall_thickness)
  upper_length = (plan_width + leftmost.x - overhang) / right.x
  lower = Patch {
    near: point(-lower_width / 2.0, long_flight_length),
    ahead: up,
    width: lower_width,
    length: long_flight_length,
  }

  upper = Patch {
    near: right * upper_length + upper_face.through / 2.0,
    ahead: -right,
    width: upper_width,
    length: upper_length,
  }

  radiator = if is_radiator_low {
    random_radiator(edit rng, lower, -1.0, radiator_depth)
  } else {
    random_radiator(edit rng, upper, 1.0, radiator_depth)
  }

  var outer: List<Point> = [lower.at(0.0, -lower_width / 2.0)]
  if is_radiator_low { outer.append(radiator_face(radiator)) }
  outer.append(room_face(room))
  if not is_radiator_low { outer.append(radiator_face(radiator)) }
  outer.push(upper.at(0.0, upper_width / 2.0))
  outer.append(back_of_outer_wall(lower, upper, room))

  post = point(0.0, 0.0)
  inner = inner_wall(lower, upper, arc(post, post_radius, pi / 2.0, tau + skew))
  Stairs {
    lower,
    upper,
    room,
    room_name: dice.one_of(edit rng, room_names),
    radiator,
    post,
    post_radius,
    walls: [inner, Polygon { corners: outer }],
  }
}

// A radiator on one side of a flight, which ends just beyond the post.
fn random_radiator(edit rng: Rng, flight: Patch, side: F64, depth: F64) -> Patch {
  width = dice.between(edit rng, 34.0, 42.0)
  forward = flight.length - width / 2.0 + dice.between(edit rng, 3.0, 9.0)
  Patch {
    near: flight.at(forward, side * flight.width / 2.0),
    ahead: flight.ahead.perpendicular() * -side,
    width,
    length: depth,
  }
}

fn radiator_face(radiator: Patch) -> List<Point> {
  (half, depth, bevel) = (radiator.width / 2.0, radiator.length, 2.0)
  both_sides(radiator, [(0.0, half), (depth - bevel, half), (depth, half - bevel)]).reversed()
}

fn room_face(room: Patch) -> List<Point> {
  (door, inside) = (room.width / 2.0, room.width / 2.0 + frame_reach)
  both_sides(room, [(0.0, door), (frame_depth, door), (frame_depth, inside), (room.length, inside)])
}

// Goes out along a patch's negative side by these (forward, sideways) points, and back by the
// other.
fn both_sides(patch: Patch, profile: [(F64, F64)]) -> List<Point> {
  profile.map(((forward, sideways)) => patch.at(forward, -sideways))
    + profile.reversed().map(((forward, sideways)) => patch.at(forward, sideways))
}

// The back of the wall on one side of a patch, whose face is `half` mm from its center line.
fn wall_back(patch: Patch, side: F64, half: F64) -> Line {
  Line { through: patch.at(0.0, side * (half + wall_thickness)), along: patch.ahead }
}

// This runs from the upper flight's end to the lower's.
fn back_of_outer_wall(lower: Patch, upper: Patch, room: Patch) -> List<Point> {
  lower_back = wall_back(lower, -1.0, lower.width / 2.0)
  upper_back = wall_back(upper, 1.0, upper.width / 2.0)
  room_left = wall_back(room, -1.0, room.width / 2.0 + frame_reach)
  room_right = wall_back(room, 1.0, room.width / 2.0 + frame_reach)
  to_rear = room.ahead * (room.length + wall_thickness)
  [
    upper_back.through,
    upper_back.meet(room_right),
    room_right.through + to_rear,
    room_left.through + to_rear,
    lower_back.meet(room_left),
    lower_back.through,
  ]
}

fn inner_wall(lower: Patch, upper: Patch, post_face: [Point]) -> Polygon {
  lower_back = wall_back(lower, 1.0, lower.width / 2.0)
  upper_back = wall_back(upper, -1.0, upper.width / 2.0)
  var corners = copy post_face
  corners.extend([
    upper.at(0.0, -upper.width / 2.0),
    upper_back.through,
    upper_back.meet(lower_back),
    lower_back.through,
    lower.at(0.0, lower.width / 2.0),
  ])
  Polygon { corners }
}

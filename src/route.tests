import random
import ./helpers { bare_turn, plank }

// The longest plank that's 30 mm wide and gets around the bare turn.
const longest = 2.0 * (50.0 * F64(2).sqrt() - 30.0)

test "a plank gets around with room to spare, but not with less than the margin" {
  stairs = bare_turn()
  field = Field(stairs.walls)
  expect way_through(stairs, field, plank(24.0, longest - 6.0)) is some(found)
    and not found.swaps_ends(stairs)
  expect way_through(stairs, field, plank(27.2, longest - 2.8)) is none
}

test "a plank that's too long to swing around backs out of the doorway" {
  var rng = random.new(4)
  stairs = Stairs.random(edit rng)
  expect way_through(stairs, Field(stairs.walls), plank(28.0, 80.0)) is some(found)
    and found.reverses(stairs, plank(28.0, 80.0))
}

test "a plank that's too long wedges across the turn" {
  stairs = bare_turn()
  found =
    best_attempt(stairs, Field(stairs.walls), plank(30.0, longest + 15.0)) else panic("no attempt")
  expect 0.2 < found.end().angle.sin().abs() < 0.72
}

test "a plank that's too wide for the stairs makes no attempt" {
  stairs = bare_turn()
  expect best_attempt(stairs, Field(stairs.walls), plank(52.0, 80.0)) is none
}

fn slide(stops: [(F64, F64)]) -> Route {
  Route { poses: stops.map(((x, y)) => Pose { at: point(x, y), angle: 0.0 }) }
}

test "the exact check turns down each kind of cheat" {
  (stairs, square) = (bare_turn(), plank(20.0, 20.0))
  expect slide([(25.0, 175.0), (25.0, 20.0), (175.0, 25.0)]).gets_through(stairs, square)
  cheat = each(
    slide([(25.0, 165.0), (25.0, 20.0), (175.0, 25.0)]),  // It has a head start.
    slide([(25.0, 175.0), (25.0, 20.0), (165.0, 25.0)]),  // It stops short.
    slide([(25.0, 175.0), (38.6, 60.0), (25.0, 20.0), (175.0, 25.0)]),  // It shaves the margin.
    slide([(25.0, 175.0), (25.0, 70.0), (60.0, 25.0), (175.0, 25.0)]),  // It cuts the corner.
    slide([(25.0, 175.0), (175.0, 175.0), (175.0, 25.0)]),  // It goes around the outside.
  )
  expect not cheat.gets_through(stairs, square)
}

test "the exact check sees a corner that hits the wall halfway through a spin" {
  spin = Route { poses: [0.0, pi].map(angle => Pose { at: point(25.0, 100.0), angle }) }
  expect spin.keeps_clear(bare_turn(), plank(20.0, 45.0), 0.0)
  expect not spin.keeps_clear(bare_turn(), plank(20.0, 46.0), 0.0)
}

test "a route that visits the turn, backs out and goes around the outside doesn't get through" {
  visit = [(25.0, 175.0), (25.0, 20.0), (25.0, 175.0), (175.0, 175.0), (175.0, 25.0)]
  expect slide(visit).keeps_clear(bare_turn(), plank(20.0, 20.0), 1.5)
  expect not slide(visit).gets_through(bare_turn(), plank(20.0, 20.0))
}

test "standing still in a wall isn't keeping clear" {
  still = slide(List.filled(each(1, 2), (50.0, 100.0)))
  expect not still.keeps_clear(bare_turn(), plank(20.0, 20.0), 0.0)
}

test "an attempt only wedges if it meets each condition" {
  // Upright, this tee fits the lower flight with 1 mm on each side of its bar, which trails.
  corners = [
    (-5.0, -40.0),
    (5.0, -40.0),
    (5.0, 0.0),
    (24.0, 0.0),
    (24.0, 9.0),
    (-24.0, 9.0),
    (-24.0, 0.0),
    (-5.0, 0.0),
  ]
  tee = Polygon { corners: corners.map(((x, y)) => point(x, y)) }
  expect slide([(25.0, 205.0), (25.0, 60.0)]).wedges(bare_turn(), tee)
  cheat = each(
    slide([(25.0, 195.0), (25.0, 60.0)]),                 // It has a head start.
    slide([(25.0, 205.0), (25.0, 86.0)]),                 // It's only 4 mm past the post's middle.
    slide([(25.0, 205.0), (26.5, 100.0), (25.0, 60.0)]),  // It dips into a wall.
  )
  expect not cheat.wedges(bare_turn(), tee)

  // This touches one wall, and is 2.5 mm from the other.
  x = each(24.0, 26.0)
  expect not slide([(x, 205.0), (x, 60.0)]).wedges(bare_turn(), plank(47.0, 80.0))
}

// A pose whose top points along `heading`.
fn facing(at: Point, heading: Point) -> Pose {
  Pose { at, angle: heading.y.atan2(heading.x) + pi / 2.0 }
}

test "it's only a reverse if the end that leads goes into the doorway, and then trails" (
  seed: u32,
  is_top: Bool,
) {
  var rng = random.new(seed)
  stairs = Stairs.random(edit rng)
  lead = if is_top { 1.0 } else { -1.0 }
  (room, inward) = (stairs.room, stairs.room.ahead * lead)
  start = facing(stairs.lower.near, stairs.lower.ahead * lead)
  backward = facing(stairs.upper.near, stairs.upper.ahead * lead)
  onward = facing(stairs.upper.near, stairs.upper.ahead * -lead)
  ducked = facing(room.at(-19.0, 0.0), inward)
  expect Route { poses: [start, ducked, backward] }.reverses(stairs, plank(20.0, 80.0))
  for (turning, end) in [
    (ducked, onward),                                  // The same end leads all the way.
    (facing(room.at(-21.0, 0.0), inward), backward),   // It only gets 19 mm in.
    (facing(room.at(-19.0, 0.0), -inward), backward),  // The wrong end goes in.
    (facing(room.at(-19.0, 60.0), inward), backward),  // It's beside the room.
  ] {
    expect not Route { poses: [start, turning, end] }.reverses(stairs, plank(20.0, 80.0))
  }
}

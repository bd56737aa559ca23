import random
import ./helpers { bare_turn, plank }

// The longest plank that's 30 mm wide and gets around the bare turn.
const longest = 2.0 * (50.0 * F64(2).sqrt() - 30.0)

test "a plank gets around with room to spare, but not with less than the margin" {
  stairs = bare_turn()
  field = Field(stairs.walls)
  expect way_through(stairs, field, plank(24.0, longest - 6.0)) is some(found)
    and not found.reverses(stairs)
  expect way_through(stairs, field, plank(27.2, longest - 2.8)) is none
}

test "a plank that's too long to swing around backs out of the doorway" {
  var rng = random.new(4)
  stairs = Stairs.random(edit rng)
  expect way_through(stairs, Field(stairs.walls), plank(28.0, 80.0)) is some(found)
    and found.reverses(stairs)
}

test "a plank that's too long wedges across the turn" {
  stairs = bare_turn()
  found =
    best_attempt(stairs, Field(stairs.walls), plank(30.0, longest + 15.0)) else panic("no attempt")
  expect 0.2 < found.end().angle.sin().abs() < 0.72
}

test "a plank that's too wide for the stairs makes no attempt" {
  stairs = bare_turn()
  expect best_attempt(stairs, Field(stairs.walls), plank(52.0, 80.0)) is none
}

fn slide(stops: [(F64, F64)]) -> Route {
  Route { poses: stops.map(((x, y)) => Pose { at: point(x, y), angle: 0.0 }) }
}

test "the exact check turns down each kind of cheat" {
  (stairs, square) = (bare_turn(), plank(20.0, 20.0))
  expect slide([(25.0, 175.0), (25.0, 20.0), (175.0, 25.0)]).gets_through(stairs, square)
  cheat = each(
    slide([(25.0, 165.0), (25.0, 20.0), (175.0, 25.0)]),  // It has a head start.
    slide([(25.0, 175.0), (25.0, 20.0), (165.0, 25.0)]),  // It stops short.
    slide([(25.0, 175.0), (38.6, 60.0), (25.0, 20.0), (175.0, 25.0)]),  // It shaves the margin.
    slide([(25.0, 175.0), (25.0, 70.0), (60.0, 25.0), (175.0, 25.0)]),  // It cuts the corner.
    slide([(25.0, 175.0), (175.0, 175.0), (175.0, 25.0)]),  // It goes around the outside.
  )
  expect not cheat.gets_through(stairs, square)
}

test "the exact check sees a corner that hits the wall halfway through a spin" {
  spin = Route { poses: [0.0, pi].map(angle => Pose { at: point(25.0, 100.0), angle }) }
  expect spin.keeps_clear(bare_turn(), plank(20.0, 45.0), 0.0)
  expect not spin.keeps_clear(bare_turn(), plank(20.0, 46.0), 0.0)
}

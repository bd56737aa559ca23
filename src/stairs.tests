import random
import ./helpers

fn seeded(seed: u32) -> Stairs {
  var rng = random.new(seed)
  Stairs.random(edit rng)
}

test "the walls are two separate pieces that fit below the page's heading" (seed: u32) {
  stairs = seeded(seed)
  expect stairs.walls.size == 2 and stairs.walls.all(wall => helpers.is_simple(wall))
  expect stairs.walls[0].gap_to(stairs.walls[1]) > 38.0
  bounds = stairs.bounds()
  expect bounds.low.x >= 10.0 and bounds.high.x <= 200.0
  expect bounds.low.y >= 34.0 and bounds.high.y <= 282.0
}

test "the post and the radiator are wall, and jut into the channel" (seed: u32) {
  stairs = seeded(seed)
  expect stairs.room_at(stairs.post) < -6.0
  expect stairs.room_at(stairs.radiator.at(3.0, 0.0)) < -2.0
  expect [stairs.lower, stairs.upper].any(flight => {
    flight.outline().contains(stairs.radiator.at(3.0, 0.0))
  })
}

test "each flight has a wall on both sides, and the doorway is open" (seed: u32) {
  stairs = seeded(seed)
  for patch in [stairs.lower, stairs.upper, stairs.room] {
    expect stairs.room_at(patch.at(1.0, 0.0)) > 19.0
    for side in [-0.5, 0.5] {
      expect stairs.room_at(patch.at(1.0, side * patch.width)).abs() < 1e-6
    }
  }

  expect stairs.lower.near.y > stairs.upper.near.y
}

test "the narrowest place is between the post and the radiator" (seed: u32) {
  stairs = seeded(seed)
  expect 42.0 <= stairs.pinch() <= 46.0
  expect stairs.walls[0].gap_to(stairs.walls[1]).is_near(stairs.pinch(), 0.2)
}

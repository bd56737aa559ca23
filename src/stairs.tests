import random
import ./helpers
import ./wardrobe { Cornice, Style, Wardrobe }

fn seeded(seed: u32) -> Stairs {
  var rng = random.new(seed)
  Stairs.random(edit rng)
}

test "the walls are two separate pieces that fit below the page's heading" (seed: u32) {
  stairs = seeded(seed)
  expect stairs.walls.size == 2 and stairs.walls.all(wall => helpers.is_simple(wall))
  expect stairs.walls[0].gap_to(stairs.walls[1]) > 38.0
  bounds = stairs.bounds()
  expect bounds.low.x >= 10.0 and bounds.high.x <= 200.0
  expect bounds.low.y >= 34.0 and bounds.high.y <= 282.0
}

test "the post and the radiator are wall, and jut into the channel" (seed: u32) {
  stairs = seeded(seed)
  expect stairs.room_at(stairs.post) < -6.0
  expect stairs.room_at(stairs.radiator.at(3.0, 0.0)) < -2.0
  expect [stairs.lower, stairs.upper].any(flight => {
    flight.outline().contains(stairs.radiator.at(3.0, 0.0))
  })
}

test "each flight has a wall on both sides, and the doorway is open" (seed: u32) {
  stairs = seeded(seed)
  for patch in [stairs.lower, stairs.upper, stairs.room] {
    expect stairs.room_at(patch.at(1.0, 0.0)) > 19.0
    for side in [-0.5, 0.5] {
      expect stairs.room_at(patch.at(1.0, side * patch.width)).abs() < 1e-6
    }
  }

  expect stairs.lower.near.y > stairs.upper.near.y
}

test "the narrowest place is between the post and the radiator" (seed: u32) {
  stairs = seeded(seed)
  expect 42.0 <= stairs.pinch() <= 46.0
  expect stairs.walls[0].gap_to(stairs.walls[1]).is_near(stairs.pinch(), 0.2)
}

test "the line that a route has to cross runs from one wall to the other" (seed: u32) {
  stairs = seeded(seed)
  expect stairs.walls[0].contains(stairs.post)
  expect stairs.walls[1].depth(stairs.room.at(stairs.room.length, 0.0)).abs() < 1e-6
}

test "a wardrobe's gap to the walls is that of the nearest point on its edge" {
  var rng = random.new(1), clear = 0
  for trial in 0..300 {
    stairs = Stairs.random(edit rng)
    style = Style.random(edit rng, Cornice.all[trial % Cornice.all.size])
    at = stairs.post.mix(stairs.room.near, dice.between(edit rng, 0.4, 1.0))
    pose = geometry.Pose { at, angle: rng.float() * tau }
    placed = Wardrobe { style, height: 64 }.outline().placed(pose)
    var sampled = F64.infinity()
    for p in geometry.subdivided(placed.closed(), 0.2) { sampled = min(sampled, stairs.room_at(p)) }
    expect -1e-9 <= max(sampled, 0.0) - stairs.gap_to(placed) <= 0.1
    if sampled > 0.0 { clear += 1 }
  }

  expect 30 < clear < 270
}

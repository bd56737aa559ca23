import random
import ./helpers { bare_turn, plank }

test "a plank that would just pass if it were cut too small isn't called a jam" {
  stairs = bare_turn()
  width = each(28.0, 35.0)
  longest = 2.0 * (50.0 * F64(2).sqrt() - width)
  expect not always_jams(stairs, Field(stairs.walls), plank(width + 3.0, longest + 3.0))
}

test "a plank that's 1.2 mm bigger than that all round is a jam" {
  stairs = bare_turn()
  longest = 2.0 * (50.0 * F64(2).sqrt() - 35.0)
  expect always_jams(stairs, Field(stairs.walls), plank(35.0 + 5.4, longest + 5.4))
}

test "a shape that only jams one side up isn't called a jam" {
  var rng = random.new(4)
  stairs = Stairs.random(edit rng)
  field = Field(stairs.walls)
  corners = [
    (-13.0, -45.0),
    (39.0, -45.0),
    (39.0, -33.0),
    (13.0, -33.0),
    (13.0, 45.0),
    (-13.0, 45.0),
  ]
  flag = Polygon { corners: corners.map(((x, y)) => point(x, y)) }
  expect jams_this_side_up(stairs, field, flag)
  expect not always_jams(stairs, field, flag) and not always_jams(stairs, field, flag.flipped())
}

test "a closed box has no pose that the trimmed wardrobe fits in" {
  stairs = bare_turn()
  field = Field(stairs.walls)
  (outline, trimmed) = (plank(36.0, 80.0), plank(33.0, 77.0))
  discs = inscribed_discs(outline).filter(disc => disc.radius >= margin)
  boxes = Boxes { stairs, field, clusters: clustered(discs), radius: outline.radius() }
  var rng = random.new(1), fitting = 0
  for _ in 0..4000 {
    pose = Pose {
      at: point(rng.float() * 26.0 + 12.0, rng.float() * 80.0 + 30.0),
      angle: rng.float() * 0.6,
    }

    if stairs.gap_to(trimmed.placed(pose)) == 0.0 { continue }
    fitting += 1
    expect boxes.is_open(cell_of(pose))
  }

  expect fitting > 300
}

test "the search starts from every pose on the lower gate" (seed: u32, side: i8, turn: u8) {
  var rng = random.new(seed)
  stairs = Stairs.random(edit rng)
  at = stairs.lower.at(gate, F64(side) / 256.0 * stairs.lower.width)
  expect cells_on_gate(stairs).has(cell_of(Pose { at, angle: F64(turn) / 256.0 * tau }))
}

test "all the floor after the lower gate is searched" (seed: u32) {
  var rng = random.new(seed)
  stairs = Stairs.random(edit rng)
  for p in stairs.upper.outline().corners + stairs.room.outline().corners {
    expect stairs.lower.forward_of(p) > gate
  }
}

fn cell_of(pose: Pose) -> Cell {
  Cell {
    x: nearest(pose.at.x / cell_width),
    y: nearest(pose.at.y / cell_width),
    turn: nearest(pose.angle / tau * F64(cell_turns)) % cell_turns,
  }
}

fn nearest(x: F64) -> Int { x.round().to_int() else panic("it isn't finite") }

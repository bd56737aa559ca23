import random
import ./helpers { random_wardrobe }
import ./stairs { Stairs }
import ./wardrobe { Cornice, Height }

test "a field agrees with the exact distance, on and off its grid" {
  var rng = random.new(each(1, 2, 3))
  stairs = Stairs.random(edit rng)
  field = Field(stairs.walls)
  for _ in 0..5000 {
    p = point(rng.float() * 300.0 - 45.0, rng.float() * 340.0 - 20.0)
    expect field.at(p).is_near(min(stairs.room_at(p), far), field_error)
  }
}

test "discs stay inside their outline, and come near all of it" (
  seed: u32,
  cornice: Cornice,
  height: Height,
) {
  outline = random_wardrobe(seed, cornice, height).outline()
  discs = inscribed_discs(outline)
  expect discs.all(disc => disc.radius <= outline.depth(disc.center) + 1e-9)
  for p in geometry.subdivided(outline.closed(), 1.0) {
    expect discs.any(disc => distance(p, disc.center) - disc.radius < 0.6)
  }
}

test "an estimated gap is close to the exact one" {
  var rng = random.new(each(4, 5))
  stairs = Stairs.random(edit rng)
  outline = random_wardrobe(9, :swan_neck, 80).outline()
  (field, clusters) = (Field(stairs.walls), clustered(inscribed_discs(outline)))
  upright = stairs.lower.ahead.y.atan2(stairs.lower.ahead.x) + F64(90).to_radians()
  var clear = 0
  for _ in 0..200 {
    at = stairs.lower.at(rng.float() * 130.0, rng.float() * 16.0 - 8.0)
    pose = Pose { at, angle: upright + rng.float() * 0.4 - 0.2 }
    exact = stairs.gap_to(outline.placed(pose))
    expect -field_error <= max(field.gap(clusters, pose, far), 0.0) - exact <= field_error + 0.6
    if exact > 0.0 { clear += 1 }
  }

  expect 20 < clear < 180
}

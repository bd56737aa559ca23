import random
import ./geometry

test "the rules stay on the page, and clear of the stairs" (seed: u32) {
  var rng = random.new(seed)
  stairs = Stairs.random(edit rng)
  bounds = geometry.Bounds.of(rules(stairs).strokes.flat_map(stroke => stroke))
  expect bounds.low.x >= 10.0 and bounds.high.x <= 200.0
  expect bounds.low.y >= 32.0 and bounds.high.y <= 280.0
  expect stairs.gap_to(geometry.rectangle(bounds.low.x, bounds.low.y, bounds.high.x, bounds.high.y))
    > 2.0
}

import random
import ./helpers { random_wardrobe }

test "an outline is one piece of the stated height, around its origin" (
  seed: u32,
  cornice: Cornice,
  height: Height,
) {
  outline = random_wardrobe(seed, cornice, height).outline()
  expect helpers.is_simple(outline)
  expect outline.bounds().extent().y.is_near(F64(height), 1e-9)
  expect outline.depth(point(0.0, 0.0)) > 11.9
}

test "no wardrobe is a plain box: its front bows or a drawer sticks out" (
  seed: u32,
  height: Height,
) {
  wardrobe = random_wardrobe(seed, :stepped, height)
  expect wardrobe.outline().corners.any(p => {
    wardrobe.body_top() < p.y < wardrobe.body_bottom() and p.x > wardrobe.style.width / 2.0 + 3.0
  })
}

test "a rubber band goes once around the whole outline, and only bends at its corners" (
  seed: u32,
  cornice: Cornice,
  height: Height,
) {
  outline = random_wardrobe(seed, cornice, height).outline()
  band = outline.rubber_band()
  expect helpers.is_simple(band) and band.corners.all(p => outline.corners.has(p))
  for edge in band.edges() {
    expect outline.corners.all(p => (edge.to - edge.from).cross(p - edge.from) > -1e-9)
  }

  expect outline.area() < band.area() <= outline.bounds().area()
}

// A race's areas have 5 square mm to spare, which is half of that for each of two wardrobes.
test "rounding to a sheet's 0.01 mm can't change an area by 2.5 square mm" (
  seed: u32,
  cornice: Cornice,
  height: Height,
) {
  // An edge sweeps the most area if it moves by 0.005 mm both ways. The bounds and the band have
  // less edge than the outline.
  var swept = 0.0
  for edge in random_wardrobe(seed, cornice, height).outline().edges() {
    swept += 0.005 * ((edge.to.x - edge.from.x).abs() + (edge.to.y - edge.from.y).abs())
  }

  expect swept < 2.5
}

test "each cornice has its own outline" {
  outlines = Cornice.all.map(cornice => random_wardrobe(1, cornice, 90).outline())
  for i, outline in outlines { expect not outlines[..i].has(outline) }
}

// So whatever is tested of random styles goes for their variations too.
test "a variation is a style that could have been drawn at random" (seed: u32, cornice: Cornice) {
  var rng = random.new(seed), style = Style.random(edit rng, :crown)
  for _ in 0..6 {
    style = style.variation(edit rng, cornice)
    expect style.cornice == cornice and [0.0, 1.0].has(style.drawer_level)
    expect 24.0 <= style.width <= 37.0
      and 2.0 <= style.overhang <= 7.0
      and 3.5 <= style.bulge <= 9.0
    expect if style.pull is some(pull) { 5.0 <= pull <= 20.0 } else { style.front != :flat }
  }
}

import random
import ./casting
import ./geometry { Bounds }
import ./helpers { bounds_of, paths_in }
import ./lineup { Entrant }
import ./race { Attempt }
import ./route { Route }
import ./wardrobe { Cornice, Style, Wardrobe, most_height }

test "the rules stay on the page, and clear of the stairs" (seed: u32) {
  var rng = random.new(seed)
  stairs = Stairs.random(edit rng)
  bounds = bounds_of(rules(stairs).strokes)
  expect bounds.low.x >= 10.0 and bounds.high.x <= 200.0
  expect bounds.low.y >= 32.0 and bounds.high.y <= 280.0
  expect stairs.gap_to(geometry.rectangle(bounds.low.x, bounds.low.y, bounds.high.x, bounds.high.y))
    > 2.0
}

test "the largest wardrobes that a race can have stay on the page, and apart" {
  var rng = random.new(1)
  style = Style { ..Style.random(edit rng, each(Cornice.all)), width: 37.0, pull: 20.0 }
  excess =
    Wardrobe { style, height: most_height }.outline().bounds().extent().x - casting.most_width
  wardrobe = Wardrobe { style: Style { ..style, pull: 20.0 - excess }, height: most_height }
  firm = lineup.firms.max_by(name => name.size) else panic("there are no firms")
  attempt = Attempt { wardrobe, route: Route { poses: [] } }
  entrants = List.filled(5, Entrant { letter: "A", firm, attempt, is_winner: false })
  svg = wardrobes(Int.max_value(), Lineup { round: none, entrants }).svg()
  paths = paths_in(svg)
  for path in paths {
    bounds = Bounds.of(path.points)
    expect bounds.low.x >= 9.0 and bounds.high.x <= 201.0
    expect bounds.low.y >= 9.0 and bounds.high.y <= 288.0
  }

  cuts = paths.filter(path => path.is_closed).map(cut => Bounds.of(cut.points))
  expect cuts.size == 5
  for i, cut in cuts {
    expect cut.extent().x.is_near(casting.most_width, 0.02)
    expect cuts[..i].all(other => cut.low.x > other.high.x + 2.0 or cut.low.y > other.high.y + 2.0)
  }
}

test "a caption of any length is tall enough to plot, and keeps to its column" {
  words = "E: " + "H".repeat(each(1..=30))
  tallest = each(2.8, 3.0, 3.6)
  strokes = caption(words, point(0.0, 0.0), tallest).strokes
  size = bounds_of(strokes).extent()
  expect strokes.size == 4 + 3 * (words.size - 3)
  expect 2.0 < size.y < tallest + 1e-9 and size.x < 61.5
}

test "a built-in firm's captions never shrink" {
  (firm, at) = (each(lineup.firms), point(0.0, 0.0))
  (words, tallest) = each(("A: {firm}", 2.8), ("A: {firm}", 3.0), (firm, 3.6))
  expect caption(words, at, tallest) == lettering.text(words, at, tallest)
}

import random
import ./geometry { subdivided }
import ./helpers
import ./wardrobe { Cornice, Height }

test "a fan follows its route evenly, from end to end" {
  way = Route { poses: [0.0, 13.0, 42.0].map(x => Pose { at: point(x, 0.0), angle: 0.0 }) }
  xs = snapshots(way, rectangle(-1.0, -1.0, 1.0, 1.0), 10.0).map(pose => pose.at.x.round())
  expect xs == [0.0, 10.0, 20.0, 30.0, 40.0, 42.0]
}

test "wherever a starburst lands, a name is whole or else left off" (
  seed: u32,
  cornice: Cornice,
  height: Height,
) {
  wardrobe = helpers.random_wardrobe(seed, cornice, height)
  var rng = random.stream(seed, 1)
  pose = Pose { at: point(100.0, 150.0), angle: rng.float() * tau }
  firm = each("Jo", "Lugg & Sons", "The Very Best Movers In Town!")
  attempt = Attempt { wardrobe, route: Route { poses: [pose] } }
  named = Entrant { letter: "A", firm, attempt, is_winner: false }
  blank = Entrant { ..named, firm: " " }
  name = strokes_beyond(portrait(named, none, pose, []), portrait(blank, none, pose, []))
  expect name.size >= 2

  on_outline = subdivided(wardrobe.outline().placed(pose).closed(), 0.5)
  bursts = rng.sample(on_outline, 2).map(at => starburst(at, burst_radius))
  shown = strokes_beyond(portrait(named, none, pose, bursts), portrait(blank, none, pose, bursts))

  // A starburst has a halo of 1 mm, and hides that too.
  points = name.flat_map(stroke => subdivided(stroke, 0.1))
  if shown.is_empty() {
    expect points.any(p => bursts.any(burst => burst.depth(p) > -1.1))
  } else {
    expect shown == name and points.all(p => bursts.all(burst => burst.depth(p) < -0.9))
  }
}

fn strokes_beyond(art: Art, other: Art) -> List<List<Point>> {
  art.strokes.filter(stroke => not other.strokes.has(stroke))
}

test "the directions name the end that leads" {
  stairs = helpers.bare_turn()
  start = Pose { at: point(25.0, 200.0), angle: 0.0 }
  words = [0.25, -0.25].map(turns => {
    way = Route { poses: [start, Pose { at: point(200.0, 25.0), angle: turns * tau }] }
    directions(stairs, way).map(((_, line)) => line.trim()).join(" ")
  })

  expect words[0].contains("cornice first. 2. Wriggle")
  expect words[1].contains("cornice first. 2. Duck")
    and words[1].ends_with("Reverse out, feet first.")
}

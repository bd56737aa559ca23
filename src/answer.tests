import random
import ./helpers
import ./dice
import ./wardrobe { Cornice, Height }

test "a fan follows its route evenly, from end to end" {
  way = Route { poses: [0.0, 13.0, 42.0].map(x => Pose { at: point(x, 0.0), angle: 0.0 }) }
  xs = snapshots(way, rectangle(-1.0, -1.0, 1.0, 1.0), 10.0).map(pose => pose.at.x.round())
  expect xs == [0.0, 10.0, 20.0, 30.0, 40.0, 42.0]
}

test "a starburst goes where the wardrobe touches the wall" {
  stuck = Polygon { corners: [point(0.0, 0.0), point(9.0, 4.0), point(0.0, 8.0)] }
  expect contact(stuck, rectangle(10.0, -50.0, 18.0, 50.0)) == point(9.0, 4.0)
}

test "the blame goes to the part that touches" {
  var rng = random.new(1)
  style = Style {
    ..Style.random(edit rng, :crown),
    front: :bowed,
    width: 30.0,
    bulge: 5.0,
    pull: 9.0,
    drawer_level: 1.0,
  }

  wardrobe = Wardrobe { style, height: 90 }
  tip = point(wardrobe.drawer_reach() else 0.0, wardrobe.drawers_top())
  parts = [tip, point(9.0, -45.0), point(9.0, 45.0), wardrobe.front_at(0.0), point(-15.0, 0.0)].map(
    p => part_at(wardrobe, p)
  )
  expect parts == Part.all[..]
}

test "the underside of a cornice isn't a drawer, even after rounding" {
  var rng = random.new(1)
  style = Style { ..Style.random(edit rng, :pediment), width: 30.0, overhang: 6.0, pull: none }
  wardrobe = Wardrobe { style, height: 90 }
  expect part_at(wardrobe, point(21.0, wardrobe.body_top() + 1e-13)) == :cornice
}

test "each edge of any wardrobe is blamed on its own part, wherever the wardrobe lies" (
  seed: u32,
  cornice: Cornice,
  height: Height,
) {
  var rng = random.new(seed)
  wardrobe = Wardrobe { style: Style.random(edit rng, cornice), height }
  at = point(dice.between(edit rng, 10.0, 200.0), dice.between(edit rng, 10.0, 280.0))
  pose = Pose { at, angle: rng.float() * tau }
  for edge in wardrobe.outline().edges() {
    ends = [edge.from, edge.to]
    part: Part = if ends.all(p => p.y <= wardrobe.body_top()) {
      :cornice
    } else if ends.all(p => p.y >= wardrobe.body_bottom()) {
      :feet
    } else if ends.any(p => p.x == wardrobe.drawer_reach()) {
      :drawer
    } else if edge.from.x < 0.0 {
      :back
    } else {
      :front
    }

    on_page = pose.place([edge.from.mix(edge.to, 0.5)])[0]
    expect part_at(wardrobe, (on_page - pose.at).rotate(direction(-pose.angle))) == part
  }
}

test "wherever a starburst lands, a name is whole or else left off" (
  seed: u32,
  cornice: Cornice,
  height: Height,
) {
  var rng = random.new(seed)
  wardrobe = Wardrobe { style: Style.random(edit rng, cornice), height }
  pose = Pose { at: point(100.0, 150.0), angle: rng.float() * tau }
  firm = each("Jo", "Lugg & Sons", "The Very Best Movers In Town!")
  attempt = Attempt { wardrobe, route: Route { poses: [pose] } }
  named = Entrant { letter: "A", firm, attempt, is_winner: false }
  blank = Entrant { ..named, firm: " " }
  name = strokes_beyond(portrait(named, pose, []), portrait(blank, pose, []))
  expect name.size >= 2

  on_outline = subdivided(wardrobe.outline().placed(pose).closed(), 0.5)
  bursts = rng.sample(on_outline, 2).map(at => starburst(at, 13.0))
  shown = strokes_beyond(portrait(named, pose, bursts), portrait(blank, pose, bursts))

  // A starburst has a halo of 1 mm, and hides that too.
  points = name.flat_map(stroke => subdivided(stroke, 0.1))
  if shown.is_empty() {
    expect points.any(p => bursts.any(burst => burst.depth(p) > -1.1))
  } else {
    expect shown == name and points.all(p => bursts.all(burst => burst.depth(p) < -0.9))
  }
}

fn strokes_beyond(art: Art, other: Art) -> List<List<Point>> {
  art.strokes.filter(stroke => not other.strokes.has(stroke))
}

test "the directions name the end that leads" {
  stairs = helpers.bare_turn()
  start = Pose { at: point(25.0, 200.0), angle: 0.0 }
  words = [0.25, -0.25].map(turns => {
    way = Route { poses: [start, Pose { at: point(200.0, 25.0), angle: turns * tau }] }
    directions(stairs, way).map(((_, line)) => line.trim()).join(" ")
  })

  expect words[0].contains("cornice first. 2. Wriggle")
  expect words[1].contains("cornice first. 2. Duck")
    and words[1].ends_with("Reverse out, feet first.")
}

import math { tau }
import random
import ./dice
import ./geometry { Pose, point, rectangle }
import ./helpers
import ./wardrobe { Cornice, Height }

test "a starburst goes where the wardrobe touches the wall" {
  stuck = Polygon { corners: [point(0.0, 0.0), point(9.0, 4.0), point(0.0, 8.0)] }
  expect contact(stuck, rectangle(10.0, -50.0, 18.0, 50.0)) == point(9.0, 4.0)
}

test "a point on each of the five parts is taken for that part" {
  var rng = random.new(1)
  style = Style {
    ..Style.random(edit rng, :crown),
    front: :bowed,
    width: 30.0,
    bulge: 5.0,
    pull: 9.0,
    drawer_level: 1.0,
  }

  wardrobe = Wardrobe { style, height: 90 }
  tip = point(wardrobe.drawer_reach() else 0.0, wardrobe.drawers_top())
  parts = [tip, point(9.0, -45.0), point(9.0, 45.0), wardrobe.front_at(0.0), point(-15.0, 0.0)].map(
    p => part_at(wardrobe, p)
  )
  expect parts == Part.all[..]
}

test "the underside of a cornice isn't a drawer, even after rounding" {
  var rng = random.new(1)
  style = Style { ..Style.random(edit rng, :pediment), width: 30.0, overhang: 6.0, pull: none }
  wardrobe = Wardrobe { style, height: 90 }
  expect part_at(wardrobe, point(21.0, wardrobe.body_top() + 1e-13)) == :cornice
}

test "each edge of any wardrobe is blamed on its own part, wherever the wardrobe lies" (
  seed: u32,
  cornice: Cornice,
  height: Height,
) {
  wardrobe = helpers.random_wardrobe(seed, cornice, height)
  var rng = random.stream(seed, 1)
  at = point(dice.between(edit rng, 10.0, 200.0), dice.between(edit rng, 10.0, 280.0))
  pose = Pose { at, angle: rng.float() * tau }
  for edge in wardrobe.outline().edges() {
    ends = [edge.from, edge.to]
    part: Part = if ends.all(p => p.y <= wardrobe.body_top()) {
      :cornice
    } else if ends.all(p => p.y >= wardrobe.body_bottom()) {
      :feet
    } else if ends.any(p => p.x == wardrobe.drawer_reach()) {
      :drawer
    } else if edge.from.x < 0.0 {
      :back
    } else {
      :front
    }

    on_page = pose.place([edge.from.mix(edge.to, 0.5)])[0]
    expect part_at(wardrobe, (on_page - pose.at).rotate(direction(-pose.angle))) == part
  }
}

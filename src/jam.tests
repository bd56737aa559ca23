import random
import ./dice
import ./geometry { direction, distance }
import ./helpers { bare_turn, plank }
import ./wardrobe { Cornice, Feet, Style, Wardrobe }

test "a plank that would just pass if it were cut too small isn't called a jam" {
  stairs = bare_turn()
  width = each(28.0, 35.0)
  longest = 2.0 * (50.0 * F64(2).sqrt() - width)
  expect not always_jams(stairs, Field(stairs.walls), plank(width + 3.0, longest + 3.0))
}

test "a plank that's 2.7 mm too big all round is a jam" {
  stairs = bare_turn()
  longest = 2.0 * (50.0 * F64(2).sqrt() - 35.0)
  expect always_jams(stairs, Field(stairs.walls), plank(35.0 + 5.4, longest + 5.4))
}

test "a plank with 1.5 mm to spare isn't too tight, and one with none is" {
  stairs = bare_turn()
  width = each(22.0, 28.0, 35.0)
  longest = 2.0 * (50.0 * F64(2).sqrt() - width)
  expect not jams_if_cut_big(stairs, Field(stairs.walls), plank(width - 3.0, longest - 3.0))
  expect jams_if_cut_big(stairs, Field(stairs.walls), plank(width, longest))
}

test "a plank isn't said to stop short of where it gets, or to get much farther" {
  // It's 1 mm too wide for a neck in the lower flight, or has 0.02 mm to spare.
  (gap, is_stopped) = each((39.0, true), (40.02, false))
  var stairs = bare_turn()
  stairs.walls.push(geometry.rectangle(0.0, 60.0, 50.0 - gap, 80.0))
  field = Field(stairs.walls)
  at_neck = stairs.climb(point(29.5, 80.0 + 35.0))
  expect not jams_if_cut_on_line(stairs, field, plank(40.0, 70.0), at_neck - 0.1)
  expect jams_if_cut_on_line(stairs, field, plank(40.0, 70.0), at_neck + 15.0) == is_stopped
}

test "a shape that only jams one side up isn't called a jam" {
  var rng = random.new(4)
  stairs = Stairs.random(edit rng)
  field = Field(stairs.walls)
  corners = [
    (-13.0, -45.0),
    (39.0, -45.0),
    (39.0, -33.0),
    (13.0, -33.0),
    (13.0, 45.0),
    (-13.0, 45.0),
  ]
  flag = Polygon { corners: corners.map(((x, y)) => point(x, y)) }
  expect jams_if_cut_small(stairs, field, flag)
  expect not always_jams(stairs, field, flag) and not always_jams(stairs, field, flag.flipped())
}

test "a closed box has no pose that the trimmed wardrobe fits in" {
  stairs = bare_turn()
  field = Field(stairs.walls)
  (outline, trimmed) = (plank(36.0, 80.0), plank(33.0, 77.0))
  boxes = Boxes(stairs, field, outline, margin)
  var rng = random.new(1), fitting = 0
  for _ in 0..4000 {
    pose = Pose {
      at: point(rng.float() * 26.0 + 12.0, rng.float() * 80.0 + 30.0),
      angle: rng.float() * 0.6,
    }

    if stairs.gap_to(trimmed.placed(pose)) == 0.0 { continue }
    fitting += 1
    expect boxes.is_open(cell_of(pose))
  }

  expect fitting > 300
}

// A point where a wall hits the wardrobe even with `trim` cut off, or within 0.01 mm of that.
// It walks along the walls themselves, and uses no discs or field.
fn snag(stairs: Stairs, outline: Polygon, trim: F64, pose: Pose) -> Point? {
  placed = outline.placed(pose)
  for edge in stairs.walls.flat_map(wall => wall.edges()) {
    length = distance(edge.from, edge.to)
    var done = 0.0
    while done < length {
      p = edge.from.mix(edge.to, done / length)
      spare = trim - placed.depth(p)
      if spare < 0.01 { return p }
      done += spare
    }
  }

  none
}

// Shoves the trimmed wardrobe from a pose that fits toward one that doesn't. Returns the last pose
// that fits, and the point of the wall that stops it.
fn shove(stairs: Stairs, outline: Polygon, trim: F64, from: Pose, toward: Pose) -> (Pose, Point)? {
  if snag(stairs, outline, trim, from) is not none { return none }
  var free = from, stuck = toward, stop = try snag(stairs, outline, trim, toward)
  for _ in 0..10 {
    halfway = free.mix(stuck, 0.5)
    if snag(stairs, outline, trim, halfway) is some(p) {
      (stuck, stop) = (halfway, p)
    } else {
      free = halfway
    }
  }

  (free, stop)
}

fn jiggled(edit rng: random.Rng, pose: Pose, reach: F64, swing: F64) -> Pose {
  offset = point(dice.between(edit rng, -reach, reach), dice.between(edit rng, -reach, reach))
  Pose { at: pose.at + offset, angle: pose.angle + dice.between(edit rng, -swing, swing) }
}

// Whether a pose's own cell is open, and so is a box of any size that has it in a far corner.
fn Boxes.leaves_room_for(self, pose: Pose) -> Bool {
  for splits in 0..=most_splits {
    scale = F64(0.5).powi(most_splits - splits)
    for x in [-0.5, 0.5] {
      for y in [-0.5, 0.5] {
        for turn in [-0.5, 0.5] {
          at = pose.at + point(x, y) * (cell_width * scale)
          angle = pose.angle + turn * scale * tau / F64(cell_turns)
          if @is_blocked(Pose { at, angle }, scale, splits) { return false }
        }
      }
    }
  }

  @is_open(cell_of(pose))
}

// Names a touch between a part that sticks out and a part of the wall that does.
fn describe_touch(stairs: Stairs, wardrobe: Wardrobe, pose: Pose, stop: Point) -> Text? {
  p = (stop - pose.at).rotate(direction(-pose.angle))
  part = if p.y < wardrobe.body_top() {
    "cornice"
  } else if p.y > wardrobe.body_bottom() {
    "feet"
  } else if p.x.abs() > wardrobe.front_at(p.y).x {
    "drawer"
  } else {
    return none
  }

  if distance(stop, stairs.post) < stairs.post_radius + 0.01 { return "{part} on post" }
  if stairs.radiator.outline().depth(stop) > -0.01 { "{part} on radiator" } else { none }
}

test "no box is closed on a trimmed wardrobe that just fits, against the post or the radiator" {
  set_time_limit(600s)
  (is_face_down, trim) = each((false, 1.5), (true, 1.5), (false, 0.0), (false, -1.5))
  var rng = random.new(if is_face_down { 1 } else { 2 }), touches = Map<Text, Int>()

  // This pairs each cornice with each kind of feet.
  for i in 0..Cornice.all.size * Feet.all.size {
    stairs = Stairs.random(edit rng)
    style = Style {
      ..Style.random(edit rng, Cornice.all[i / Feet.all.size]),
      feet: Feet.all[i % Feet.all.size],
    }

    wardrobe = Wardrobe { style, height: rng.between(64, 116) }
    outline = if is_face_down { wardrobe.outline().flipped() } else { wardrobe.outline() }
    field = Field(stairs.walls)
    boxes = Boxes(stairs, field, outline, trim)
    pinch = Pose { at: stairs.post.mix(stairs.radiator.near, 0.5), angle: 0.0 }
    for _ in 0..10_000 {
      from = jiggled(edit rng, pinch, 40.0, tau / 2.0)
      if stairs.room_at(from.at) < 10.0 { continue }
      (pose, stop) =
        shove(stairs, outline, trim, from, jiggled(edit rng, from, 8.0, 0.2)) else continue
      if stairs.lower.forward_of(pose.at) < gate { continue }
      expect boxes.leaves_room_for(pose)
      if describe_touch(stairs, wardrobe, pose, stop) is some(touch) { touches.increment(touch) }
    }
  }

  expect touches.size == 6 and touches.all((_, count) => count >= 20)
}

test "the search can leave the lower gate, and stops by the top of the stairs" {
  var rng = random.new(each(0..4))
  stairs = Stairs.random(edit rng)
  field = Field(stairs.walls)
  boxes = Boxes(stairs, field, plank(24.0, 24.0), margin)
  for _ in 0..200 {
    (sideways, angle) = (dice.between(edit rng, -5.0, 5.0), rng.float() * tau)
    start = cell_of(Pose { at: stairs.lower.at(gate, sideways), angle })
    finish = cell_of(Pose { at: stairs.upper.at(0.0, sideways), angle })
    expect boxes.is_open(start) and not boxes.is_goal(start)
    expect boxes.is_open(finish) and boxes.is_goal(finish)
  }
}

test "the search starts from every pose on the lower gate" (seed: u32, side: i8, turn: u8) {
  var rng = random.new(seed)
  stairs = Stairs.random(edit rng)
  at = stairs.lower.at(gate, F64(side) / 256.0 * stairs.lower.width)
  expect cells_on_gate(stairs).has(cell_of(Pose { at, angle: F64(turn) / 256.0 * tau }))
}

test "all the floor after the lower gate is searched" (seed: u32) {
  var rng = random.new(seed)
  stairs = Stairs.random(edit rng)
  for p in stairs.upper.outline().corners + stairs.room.outline().corners {
    expect stairs.lower.forward_of(p) > gate
  }
}

fn cell_of(pose: Pose) -> Cell {
  Cell {
    x: nearest(pose.at.x / cell_width),
    y: nearest(pose.at.y / cell_width),
    turn: nearest(pose.angle / tau * F64(cell_turns)).floor_mod(cell_turns),
  }
}

fn nearest(x: F64) -> Int { x.round().to_int() else panic("it isn't finite") }

// The answer sheet, which traces each attempt as a fan of outlines.
import math { tau }
import ./art { Art }
import ./blame { Blame }
import ./geometry { Point, Polygon, Pose, direction, point, rectangle }
import ./lettering
import ./lineup { Entrant, Lineup }
import ./pages
import ./race { Attempt, Round }
import ./route { Route }
import ./sheet { Name, Pen, Sheet }
import ./stairs { Stairs }
import ./stairs_art
import ./wardrobe_art

// `blames` has one for each loser, in the order of their letters.
pub fn sheet(seed: Int, stairs: Stairs, lineup: Lineup, blames: [Blame]) -> Sheet {
  var page = Sheet(Name { seed, subject: "answer", round: lineup.round }), losers_drawn = 0
  for entrant in lineup.entrants {
    if entrant.is_winner {
      draw_winner(edit page, stairs, entrant)
    } else {
      draw_loser(edit page, stairs, entrant, blames[losers_drawn], losers_drawn)
      losers_drawn += 1
    }
  }

  pages.titled(page, "Keep this face down until someone is through.")
}

// A framed window on the page, which shows the stairs around `focus` at a smaller scale.
data Panel { frame: Polygon, focus: Point, scale: F64 }

fn Panel.draw(self, edit page: Sheet, pen: Pen, art: Art) {
  center = @frame.bounds().center()
  page.draw(pen, art.mapped(p => (p - @focus) * @scale + center).trimmed(p => @frame.depth(p)))
}

// The walls and the frame. `bursts` cover the walls.
fn Panel.draw_stairs(self, edit page: Sheet, stairs: Stairs, bursts: [Polygon]) {
  var walls = stairs_art.wall_outlines(stairs), frame = Art {}
  walls.add(stairs_art.wall_pattern(stairs, 1.6 / @scale))
  @draw(edit page, :black, behind_all(walls, bursts))
  frame.outline(@frame)
  page.draw(:black, frame)
}

fn behind_all(take art: Art, shapes: [Polygon]) -> Art {
  for shape in shapes { art = art.behind(shape, 1.0) }
  art
}

fn draw_winner(edit page: Sheet, stairs: Stairs, entrant: Entrant) {
  panel = Panel {
    frame: rectangle(11.0, 33.0, 135.0, 196.0),
    focus: stairs.bounds().center(),
    scale: 0.63,
  }

  panel.draw_stairs(edit page, stairs, [])

  // The fan changes color, and the wardrobe itself is shown, where it's farthest into the turn.
  Attempt { wardrobe, route: way } = entrant.attempt
  outline = wardrobe.outline()
  poses = snapshots(way, outline, 8.0).filter(pose => is_on_stairs(stairs, pose))
  turn = poses.find_max_by(pose => stairs.room.forward_of(pose.at))
    else panic("a route skips the stairs")
  turning = outline.placed(poses[turn])
  panel.draw(edit page, :blue, fan(outline, poses[..turn]).behind(turning, 0.5))
  panel.draw(edit page, :orange, fan(outline, poses[turn + 1..]).behind(turning, 0.5))
  panel.draw(edit page, :black, portrait(entrant, page.name.round, poses[turn], []))

  page.draw(:black, lettering.text("{entrant.letter} went up!", point(169.0, 208.0), 6.0))
  page.draw(:black, pages.caption(entrant.firm, point(169.0, 218.0), 3.6))
  for i, (pen, line) in directions(stairs, way) {
    page.draw(pen, lettering.text(line, point(142.0, 232.0 + F64(i) * 7.0), 2.8, :left))
  }
}

// The winner's route starts and ends outside its panel, whose frame is just beyond the stairs. So
// its fan stops this far from each open end, which is about half a winner's height.
const fan_inset = 42.0

fn is_on_stairs(stairs: Stairs, pose: Pose) -> Bool {
  stairs.lower.forward_of(pose.at) > fan_inset and stairs.upper.forward_of(pose.at) > fan_inset
}

// How to do it, in the colors of the drawing.
fn directions(stairs: Stairs, way: Route) -> List<(Pen, Text)> {
  (leading, trailing) = if route.is_top_first(way.start(), stairs.lower.ahead) {
    ("cornice", "feet")
  } else {
    ("feet", "cornice")
  }

  var lines: List<(Pen, Text)> = [(:blue, "1. Face up, and"), (:blue, "   {leading} first.")]

  // A fair race's winner only swaps ends in the doorway.
  if way.swaps_ends(stairs) {
    lines.extend([(:black, "2. Duck into"), (:black, "   the doorway.")])
    lines.extend([(:orange, "3. Reverse out,"), (:orange, "   {trailing} first.")])
  } else {
    lines.extend([(:black, "2. Wriggle around"), (:black, "   the post.")])
    lines.extend([(:orange, "3. Keep going. No"), (:orange, "   need to reverse!")])
  }

  lines
}

// The top left of each loser's panel, and the noise that it makes.
const loser_places: List<(F64, F64, Text)> = [
  (139.0, 33.0, "Crunch!"),
  (139.0, 116.5, "Thunk!"),
  (11.0, 200.0, "Scrape!"),
  (75.0, 200.0, "Bonk!"),
]

// How far a starburst's points reach, at the wardrobe's full size.
const burst_radius = 13.0

fn draw_loser(edit page: Sheet, stairs: Stairs, entrant: Entrant, blame: Blame, place: Int) {
  (left, top, noise) = loser_places[place]
  Attempt { wardrobe, route: way } = entrant.attempt
  outline = wardrobe.outline()
  stuck = outline.placed(way.end())
  bursts = blame.contacts.map(at => starburst(at, burst_radius))

  focus = geometry.Bounds.of(stuck.corners + bursts.flat_map(burst => burst.corners)).center()
    - stairs.lower.ahead * 5.0
  panel = Panel { frame: rectangle(left, top, left + 60.0, top + 68.0), focus, scale: 0.39 }
  panel.draw_stairs(edit page, stairs, bursts)
  poses = snapshots(way, outline, 9.0).filter(pose => stairs.lower.forward_of(pose.at) > 0.0)
  panel.draw(edit page, :blue, behind_all(fan(outline, poses), bursts + [stuck]))
  panel.draw(edit page, :black, portrait(entrant, page.name.round, way.end(), bursts))

  var flashes = Art {}
  for at in blame.contacts {
    for radius in [burst_radius, burst_radius / 2.0] { flashes.outline(starburst(at, radius)) }
  }

  panel.draw(edit page, :orange, flashes)
  page.draw(
    :black,
    pages.caption("{entrant.letter}: {entrant.firm}", point(left + 30.0, top + 72.0), 3.0),
  )
  page.draw(
    :orange,
    lettering.text("{noise} It's the {blame.part.name}.", point(left + 30.0, top + 77.5), 2.5),
  )
}

// Poses along a route, about `spacing` mm of travel apart, from its start to its end.
fn snapshots(way: Route, outline: Polygon, spacing: F64) -> List<Pose> {
  var poses: List<Pose> = [way.start()], since_last = 0.0
  for i in 1..way.poses.size {
    (from, to) = (way.poses[i - 1], way.poses[i])
    length = from.travel_to(to, outline.radius())
    steps = geometry.steps_to_cover(length, 0.5)
    for step in 1..=steps {
      since_last += length / F64(steps)
      if since_last >= spacing {
        poses.push(from.mix(to, F64(step) / F64(steps)))
        since_last = 0.0
      }
    }
  }

  poses.push(way.end())
  poses
}

fn fan(outline: Polygon, poses: [Pose]) -> Art {
  var art = Art {}
  for pose in poses { art.outline(outline.placed(pose)) }
  art
}

// Part of a name can read as another, so it's left off if the starbursts would hide any of it.
fn portrait(entrant: Entrant, round: Round?, pose: Pose, bursts: [Polygon]) -> Art {
  wardrobe = entrant.attempt.wardrobe
  name = wardrobe_art.name_on_side(wardrobe, entrant.firm).placed(pose)
  firm: Str? = if behind_all(name, bursts) == name { entrant.firm } else { none }
  var art = wardrobe_art.decorate(wardrobe, entrant.letter, firm, round).lines
  art.outline(wardrobe.outline())
  behind_all(art.placed(pose), bursts)
}

fn starburst(center: Point, radius: F64) -> Polygon {
  reaches = [
    1.0, 0.45, 0.8, 0.5, 1.05, 0.4, 0.85, 0.5, 0.95, 0.42, 0.75, 0.48, 1.1, 0.45, 0.8, 0.5, 0.9,
    0.42,
  ]
  Polygon {
    corners: List.filled_by(
      reaches.size,
      i => center + direction(tau * F64(i) / F64(reaches.size)) * (radius * reaches[i]),
    ),
  }
}

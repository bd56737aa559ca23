// Judges which part of a loser stops it, and where its starbursts go. This is rule 12 of NOTES.md.
import ./clearance { Field }
import ./geometry { Point, Polygon, direction, subdivided }
import ./jam
import ./race { Attempt }
import ./route
import ./stairs { Stairs }
import ./wardrobe { Style, Wardrobe }

// The part that a loser is said to be caught by, and the place of each wall's starburst.
pub data Blame { part: Part, contacts: List<Point> }

// Of two parts that touch, the earlier in this list gets the blame.
pub type Part = drawer | cornice | feet | front | back

// If the loser's drawer is open, this may search the whole stairs.
pub fn for_loser(stairs: Stairs, loser: Attempt) -> Blame {
  // A loser that would easily go up with its drawer shut is never blamed on another part.
  claim if result.part != :drawer and loser.wardrobe.style.pull is not none {
    shut = Wardrobe { ..loser.wardrobe, style: Style { ..loser.wardrobe.style, pull: none } }
    jam.no_way_if_cut_big(stairs, Field(stairs.walls), shut.outline())
  }

  // A wardrobe whose drawers are shut is never said to be caught by one.
  claim if result.part == :drawer { loser.wardrobe.style.pull is not none }

  part = part_at_fault(stairs, loser)
  Blame { part, contacts: stairs.walls.map(wall => burst_place(loser, part, wall)) }
}

// It's the drawer if that touches a wall, or if shutting it might let the loser go up. Otherwise
// it's another part that touches.
fn part_at_fault(stairs: Stairs, loser: Attempt) -> Part {
  touching = stairs.walls.map(wall => part_nearest_to(loser, wall))
  if touching.has(:drawer) or shutting_may_help(stairs, loser.wardrobe) { return :drawer }
  touching.min_by(part => Int(part)) else panic("the stairs have no walls")
}

fn shutting_may_help(stairs: Stairs, wardrobe: Wardrobe) -> Bool {
  wardrobe.style.pull is not none
    and not jam.jams_if_cut_big(stairs, Field(stairs.walls), wardrobe.shut().outline())
}

fn part_nearest_to(loser: Attempt, wall: Polygon) -> Part {
  end = loser.route.end()
  at = contact(loser.wardrobe.outline().placed(end), wall)
  part_at(loser.wardrobe, (at - end.at).rotate(direction(-end.angle)))
}

// The part that a point of the outline belongs to.
fn part_at(wardrobe: Wardrobe, p: Point) -> Part {
  // A wardrobe whose drawers are shut is never said to be caught by one.
  claim if result == :drawer { wardrobe.style.pull is not none }

  // A cornice's underside is level with the top of the body, and p has been rounded.
  rounding = 1e-6
  if p.y <= wardrobe.body_top() + rounding { return :cornice }
  if p.y >= wardrobe.body_bottom() - rounding { return :feet }
  if p.x < 0.0 { return :back }
  is_open = wardrobe.style.pull is not none
  if is_open and p.x > wardrobe.front_at(p.y).x + 1.0 { :drawer } else { :front }
}

// A wall's starburst is on a drawer that's blamed and touches it, and otherwise where the loser
// comes nearest to it.
fn burst_place(loser: Attempt, blamed: Part, wall: Polygon) -> Point {
  end = loser.route.end()
  if blamed == :drawer and loser.wardrobe.open_drawer() is some(drawer) {
    placed = drawer.placed(end)
    if wall.gap_to(placed) < route.touching { return contact(placed, wall) }
  }

  contact(loser.wardrobe.outline().placed(end), wall)
}

// The point of a wardrobe, or of its drawer, that's nearest to a wall.
fn contact(stuck: Polygon, wall: Polygon) -> Point {
  subdivided(stuck.closed(), 0.5).min_by(p => wall.distance_to_edge(p))
    else panic("an outline is empty")
}

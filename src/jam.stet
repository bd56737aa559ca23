// Shows that a wardrobe can't get through, or past a given place, however it's wiggled.
//
// There are three searches, each for one face of the wardrobe and one way to cut it out. Each
// `jams_if_` function has a `no_way_if_` spec function, which says what it has shown.
//
//   cut_small     1.5 mm trimmed off all round   Is it a loser?
//   cut_on_line   as it's drawn                  Does a loser stop where the answer says?
//   cut_big       1.5 mm added all round         Would a loser still be tight with its drawer shut?
//
// Each cell of a search stands for a whole box of poses, and the boxes leave no pose out. A cell is
// closed only if the wardrobe, as it's cut, hits a wall in every pose of its box. Any real way
// through would pass from open cell to open cell, so if the search finds none, there is none.
import math { tau }
import ./clearance { Cluster, Field, clustered, field_error, inscribed_discs, margin }
import ./geometry { Point, Polygon, Pose, point }
import ./maze { Cell, Maze }
import ./stairs { Stairs }

const cell_width = 2.0
const cell_turns = 160

// How many times a doubtful box is split into eight.
const most_splits = 3

// The wardrobe's origin has to cross each flight this far from its open end, at whatever angle.
const gate = 30.0

// Whether the wardrobe is certain to jam on both faces, even if it's cut too small.
pub fn always_jams(stairs: Stairs, field: Field, outline: Polygon) -> Bool {
  // The origin has to be a part that can't be trimmed off, so that it stays between the walls.
  require outline.depth(point(0.0, 0.0)) > margin

  claim if result { no_way_if_cut_small(stairs, field, outline) }
  claim if result { no_way_if_cut_small(stairs, field, outline.flipped()) }

  jams_if_cut_small(stairs, field, outline) and jams_if_cut_small(stairs, field, outline.flipped())
}

// Whether the wardrobe, cut too small and with this side up, is certain not to get through,
// whichever end goes first.
fn jams_if_cut_small(stairs: Stairs, field: Field, outline: Polygon) -> Bool {
  claim if result { no_way_if_cut_small(stairs, field, outline) }

  maze.explore(Boxes(stairs, field, outline, trim: margin), cells_on_gate(stairs)).goal is none
}

// With 1.5 mm trimmed off, no walk through open boxes leads from the lower gate to the upper one.
pub spec fn no_way_if_cut_small(stairs: Stairs, field: Field, outline: Polygon) -> Bool {
  maze.has_no_way_through(Boxes(stairs, field, outline, trim: 1.5), cells_on_gate(stairs))
}

// Whether the wardrobe, cut on its line and with this side up, is certain not to get its origin
// beyond `climb`, whichever end goes first.
pub fn jams_if_cut_on_line(stairs: Stairs, field: Field, outline: Polygon, climb: F64) -> Bool {
  require outline.depth(point(0.0, 0.0)) > 0.0

  claim if result { no_way_if_cut_on_line(stairs, field, outline, climb) }

  boxes = Boxes(stairs, field, outline, trim: 0.0, finish: climb)
  maze.explore(boxes, cells_on_gate(stairs)).goal is none
}

// With nothing trimmed off, no walk through open boxes leads from the lower gate to beyond `climb`.
pub spec fn no_way_if_cut_on_line(
  stairs: Stairs,
  field: Field,
  outline: Polygon,
  climb: F64,
) -> Bool {
  boxes = Boxes(stairs, field, outline, trim: 0.0, finish: climb)
  maze.has_no_way_through(boxes, cells_on_gate(stairs))
}

// Whether the wardrobe, cut too big and with this side up, is certain not to get through.
// The boxes are coarse, so one with as little as 0.5 mm to spare may not be ruled out.
pub fn jams_if_cut_big(stairs: Stairs, field: Field, outline: Polygon) -> Bool {
  claim if result { no_way_if_cut_big(stairs, field, outline) }

  maze.explore(Boxes(stairs, field, outline, trim: -margin), cells_on_gate(stairs)).goal is none
}

// With 1.5 mm added all round, no walk through open boxes leads from the lower gate to the upper
// one.
pub spec fn no_way_if_cut_big(stairs: Stairs, field: Field, outline: Polygon) -> Bool {
  maze.has_no_way_through(Boxes(stairs, field, outline, trim: -1.5), cells_on_gate(stairs))
}

data Boxes {
  stairs: read Stairs,
  field: read Field,
  clusters: List<Cluster>,
  radius: F64,
  trim: F64,    // how much is cut off the wardrobe all round, or added if it's negative
  finish: F64,  // the climb at which the search ends, unless the upper gate comes first
}

fn Boxes.new(
  stairs: Stairs,
  field: Field,
  outline: Polygon,
  trim: F64,
  finish: F64 = F64.infinity(),
) -> Boxes {
  // A smaller disc might be trimmed off altogether.
  discs = inscribed_discs(outline).filter(disc => disc.radius >= trim)
  Boxes { stairs, field, clusters: clustered(discs), radius: outline.radius(), trim, finish }
}

Boxes is Maze {
  fn turns(self) -> Int { cell_turns }

  // Along each flight, a box reaches less than 0.75 of its width beyond its middle.
  fn is_goal(self, cell: Cell) -> Bool {
    @stairs.upper.forward_of(middle(cell)) < gate
      or @stairs.climb(middle(cell)) + 1.5 * cell_width > @finish
  }

  // What happens before the origin crosses the lower gate for the last time doesn't matter.
  fn is_open(self, cell: Cell) -> Bool {
    pose = Pose { at: middle(cell), angle: F64(cell.turn) * tau / F64(cell_turns) }
    @stairs.lower.forward_of(pose.at) >= gate - cell_width
      and not @is_blocked(pose, 1.0, most_splits)
  }
}

fn middle(cell: Cell) -> Point { point(F64(cell.x), F64(cell.y)) * cell_width }

// Whether the wardrobe, as it's cut, hits a wall in every pose of a box. Its line has to sink
// deeper than the trim, or if that's negative, come nearer than what's added. `scale` is 1 for a
// whole cell.
fn Boxes.is_blocked(self, center: Pose, scale: F64, splits: Int) -> Bool {
  (reach, swing) = (scale * cell_width / 2.0, scale * tau / F64(cell_turns) / 2.0)
  excess = -@trim - field_error - @field.gap(@clusters, center, -@trim - field_error)
  travel = center.travel_to(
    Pose { at: center.at + point(reach, reach), angle: center.angle + swing },
    @radius,
  )
  if excess > travel { return true }
  if excess <= 0.0 or splits == 0 { return false }

  for x in [-0.5, 0.5] {
    for y in [-0.5, 0.5] {
      for turn in [-0.5, 0.5] {
        part = Pose { at: center.at + point(x, y) * reach, angle: center.angle + turn * swing }
        if not @is_blocked(part, scale / 2.0, splits - 1) { return false }
      }
    }
  }

  true
}

// Every cell that the lower gate passes through, and a few beside those.
fn cells_on_gate(stairs: Stairs) -> List<Cell> {
  // Either end may go first: a place that's tried at all is tried at every angle.
  claim every cell in result {
    every turn in 0..cell_turns { result.has(Cell { ..cell, turn }) }
  }

  flight = stairs.lower
  around = geometry.steps_to_cover(flight.width, cell_width)
  center = flight.at(gate, 0.0) / cell_width
  (column, row) = (geometry.steps_to_cover(center.x, 1.0), geometry.steps_to_cover(center.y, 1.0))
  var cells = List<Cell>()
  for x in column - around..=column + around {
    for y in row - around..=row + around {
      p = middle(Cell { x, y, turn: 0 })
      is_on_gate = (flight.forward_of(p) - gate).abs() <= cell_width
        and flight.sideways_of(p).abs() <= flight.width / 2.0 + cell_width
      if is_on_gate {
        for turn in 0..cell_turns { cells.push(Cell { x, y, turn }) }
      }
    }
  }

  cells
}

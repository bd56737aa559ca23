// Finds how a wardrobe gets through the stairs, or how far it gets. A search on estimates proposes
// a route, and exact geometry decides.
part route_rules

import math { pi, tau }
import ./clearance { Cluster, Field, clustered, inscribed_discs, margin }
import ./geometry { Point, Polygon, Pose, Segment, direction, point, steps_to_cover }
import ./maze { Cell, Maze }
import ./stairs { Patch, Stairs }

// The wardrobe moves and turns at a steady rate from each pose to the next.
pub data Route { poses: List<Pose> }

pub fn Route.start(self) -> Pose { @poses[0] }
pub fn Route.end(self) -> Pose { @poses[@poses.size - 1] }

// Whether it starts wholly below the stairs and ends wholly above them, with the margin to spare.
pub fn Route.gets_through(self, stairs: Stairs, outline: Polygon) -> Bool {
  claim if result { @is_way_up(stairs, outline) }

  is_outside(stairs.lower, outline, @start())
    and is_outside(stairs.upper, outline, @end())
    and @keeps_clear(stairs, outline, margin)
    and @stays_in_channel(stairs)
}

fn is_outside(flight: Patch, outline: Polygon, pose: Pose) -> Bool {
  outline.placed(pose).corners.all(p => flight.forward_of(p) < 0.0)
}

// Whether it crosses the turn between the post and the back of the room, and doesn't go around the
// outside of the walls. Crossing back undoes a crossing.
fn Route.stays_in_channel(self, stairs: Stairs) -> Bool {
  claim result == (@times_across_turn(stairs, @poses.size) % 2 == 1)

  turn = Segment { from: stairs.post, to: stairs.room.at(stairs.room.length, 0.0) }
  var is_across = false
  for i in 1..@poses.size {
    invariant is_across == (@times_across_turn(stairs, i) % 2 == 1)

    if turn.crosses(Segment { from: @poses[i - 1].at, to: @poses[i].at }) {
      is_across = not is_across
    }
  }

  is_across
}

// Whether the wardrobe stays more than `gap` from the walls at every moment.
pub fn Route.keeps_clear(self, stairs: Stairs, outline: Polygon, gap: F64) -> Bool {
  claim if result { @has_room(stairs, outline, gap) }

  stairs.gap_to(outline.placed(@start())) > gap
    and every i in 1..@poses.size { sweeps_clear(stairs, outline, @poses[i - 1], @poses[i], gap) }
}

// No part of the wardrobe can use up its spare room without traveling that far, so the check
// strides by that much.
fn sweeps_clear(stairs: Stairs, outline: Polygon, from: Pose, to: Pose, gap: F64) -> Bool {
  claim if result {
    is_measured_up_to(from.travel_to(to, outline.radius()), stairs, outline, from, to, gap)
  }

  length = from.travel_to(to, outline.radius())
  var done = 0.0
  while done < length {
    invariant done >= 0.0 and is_measured_up_to(done, stairs, outline, from, to, gap)

    spare = stairs.gap_to(outline.placed(from.mix(to, done / length))) - gap
    if not (spare >= 0.05) { return false }  // A NaN would end the loop, so it fails here too.
    done += spare - 0.02                     // This leaves a little for the SVG's rounding.
  }

  true
}

// Whether it's a three-point turn: the end that leads goes into the doorway, and then trails.
pub fn Route.reverses(self, stairs: Stairs, outline: Polygon) -> Bool {
  forward = if is_top_first(@start(), stairs.lower.ahead) { -1.0 } else { 1.0 }
  quarter = outline.bounds().extent().y / 4.0
  nose = outline.corners.filter(p => p.y * forward > quarter)
  @swaps_ends(stairs)
    and @poses.any(pose => pose.place(nose).any(p => is_well_inside(stairs.room, p)))
}

fn is_well_inside(room: Patch, p: Point) -> Bool {
  room.forward_of(p) > 20.0 and room.outline().contains(p)
}

// Whether the end that led up the lower flight trails along the upper one.
pub fn Route.swaps_ends(self, stairs: Stairs) -> Bool {
  is_top_first(@start(), stairs.lower.ahead) != is_top_first(@end(), -stairs.upper.ahead)
}

pub fn is_top_first(pose: Pose, heading: Point) -> Bool {
  direction(pose.angle - pi / 2.0).dot(heading) > 0.0
}

// A route through the stairs, if the search finds one.
pub fn way_through(stairs: Stairs, field: Field, outline: Polygon) -> Route? {
  claim if result is some(found) { found.is_way_up(stairs, outline) }

  grid = Grid(stairs, field, outline, margin)
  search = maze.explore(grid, grid.starts())
  route = grid.smoothed(search.walk_to(try search.goal))
  if route.gets_through(stairs, outline) { route } else { none }
}

// The route that gets farthest up the stairs, if that ends wedged on the turn.
pub fn best_attempt(stairs: Stairs, field: Field, outline: Polygon) -> Route? {
  claim if result is some(found) { found.ends_wedged(stairs, outline) }

  grid = Grid(stairs, field, outline, 0.0)
  search = maze.explore(grid, grid.starts())
  farthest = try search.reached.max_by(cell => progress(stairs, pose_of(cell), grid.radius))
  route = grid.smoothed(search.walk_to(farthest))
  if route.wedges(stairs, outline) { route } else { none }
}

// How near a wall has to be for an attempt to count as touching it.
pub const touching = 2.0

// Whether it comes from below the stairs without passing through a wall, and ends with its nose
// over 5 mm past the post's middle and a wall touching it on each side.
pub fn Route.wedges(self, stairs: Stairs, outline: Polygon) -> Bool {
  claim if result { @ends_wedged(stairs, outline) }

  stuck = outline.placed(@end())
  is_outside(stairs.lower, outline, @start())
    and stuck.corners.any(p => stairs.lower.forward_of(p) > stairs.lower.length + 5.0)
    and stairs.walls.all(wall => wall.gap_to(stuck) < touching)
    and @keeps_clear(stairs, outline, 0.0)
}

// How far a wardrobe has come along both flights, and how far its ends have swung around.
fn progress(stairs: Stairs, pose: Pose, radius: F64) -> F64 {
  swing = direction(pose.angle).dot(stairs.lower.ahead).abs() * radius
  stairs.climb(pose.at) + swing
}

const grid_turns = 240

// What the search asks for beyond the wanted gap, so that the exact check seldom turns a route
// down.
const allowance = 0.6

// Poses that are 1 mm apart.
type Grid { stairs: read Stairs, field: read Field, clusters: List<Cluster>, radius: F64, gap: F64 }

fn Grid.new(stairs: Stairs, field: Field, outline: Polygon, gap: F64) -> Grid {
  Grid {
    stairs,
    field,
    clusters: clustered(inscribed_discs(outline)),
    radius: outline.radius(),
    gap: gap + allowance,
  }
}

fn pose_of(cell: Cell) -> Pose {
  Pose { at: point(F64(cell.x), F64(cell.y)), angle: F64(cell.turn) * tau / F64(grid_turns) }
}

// Lined up below the stairs, top first and feet first.
fn Grid.starts(self) -> List<Cell> {
  flight = @stairs.lower
  at = flight.at(-@radius - 2.0, 0.0)
  top_first = steps_to_cover(flight.ahead.y.atan2(flight.ahead.x) + pi / 2.0, tau / F64(grid_turns))
  [top_first, top_first + grid_turns / 2].map(turn => {
    Cell {
      x: steps_to_cover(at.x, 1.0),
      y: steps_to_cover(at.y, 1.0),
      turn: turn.floor_mod(grid_turns),
    }
  })
}

Grid is Maze {
  fn turns(self) -> Int { grid_turns }
  fn is_goal(self, cell: Cell) -> Bool { @stairs.upper.forward_of(pose_of(cell).at) < -@radius }

  fn is_open(self, cell: Cell) -> Bool {
    pose = pose_of(cell)
    @is_in_lane(@stairs.lower, pose)
      and @is_in_lane(@stairs.upper, pose)
      and @field.gap(@clusters, pose, @gap) >= @gap
  }
}

// Beyond a flight's open end, the search keeps to a short straight lane, so that it can't wander
// off.
fn Grid.is_in_lane(self, flight: Patch, pose: Pose) -> Bool {
  forward = flight.forward_of(pose.at)
  forward >= 0.0
    or (forward > -@radius - 5.0
      and flight.sideways_of(pose.at).abs() < 10.0
      and direction(pose.angle).dot(flight.ahead).abs() < 0.03)
}

// Replaces a walk's little steps with a few long sweeps.
fn Grid.smoothed(self, walk: [Cell]) -> Route {
  var steps = walk.map(cell => pose_of(cell))
  for i in 1..steps.size {
    steps[i].angle += tau * ((steps[i - 1].angle - steps[i].angle) / tau).round()
  }

  var poses: List<Pose> = [steps[0]], from = 0
  while from < steps.size - 1 {
    var to = steps.size - 1
    while to > from + 1 and not @can_sweep(steps[from], steps[to]) { to -= 1 }
    poses.push(steps[to])
    from = to
  }

  Route { poses }
}

fn Grid.can_sweep(self, from: Pose, to: Pose) -> Bool {
  steps = steps_to_cover(from.travel_to(to, @radius), 0.5)
  for i in 1..steps {
    if @field.gap(@clusters, from.mix(to, F64(i) / F64(steps)), @gap) < @gap - 0.2 { return false }
  }

  true
}

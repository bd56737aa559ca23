// Quick estimates of the gap between a wardrobe and the walls, which a search needs by the million.
// The walls become a table of distances, and the wardrobe a few dozen discs that nearly fill it.
import ./geometry { Point, Polygon, Pose, Segment, direction, distance, point, steps_to_cover }

// The scissor work that a race survives: every wardrobe may be this many mm too big or too small,
// all the way around.
pub const margin = 1.5

const spacing = 0.25

// The most that a field's answer is off by: half the diagonal between its points, and some
// rounding.
pub const field_error = 0.2

// A field doesn't measure beyond this, which is well over the radius of any disc.
const far = 28.0
const largest_disc = 22.0

// The distance to the walls from each point of a grid. It's negative inside a wall.
pub type Field { origin: Point, columns: Int, rows: Int, distances: List<F32> }

pub fn Field.new(walls: [Polygon]) -> Field {
  bounds = geometry.Bounds.of(walls.flat_map(wall => wall.corners))
  columns = steps_to_cover(bounds.extent().x + 2.0 * far, spacing) + 2
  rows = steps_to_cover(bounds.extent().y + 2.0 * far, spacing) + 2
  var field = Field {
    origin: bounds.low - far,
    columns,
    rows,
    distances: List.filled(columns * rows, F32(far)),
  }

  edges = walls.flat_map(wall => wall.edges())
  for edge in edges { field.measure_from(edge) }
  for row in 0..rows { field.negate_inside(edges, row) }
  field
}

fn Field.measure_from(edit self, edge: Segment) {
  (left, top) = @nearest_index(edge.from.min(edge.to) - far)
  (right, bottom) = @nearest_index(edge.from.max(edge.to) + far)
  for row in top..=bottom {
    for column in left..=right {
      p = @origin + point(F64(column), F64(row)) * spacing
      edit known = @distances[row * @columns + column]
      known = min(known, F32(distance(p, edge.nearest_to(p))))
    }
  }
}

fn Field.negate_inside(edit self, edges: [Segment], row: Int) {
  crossings = edges.filter_map(edge => edge.x_at(@origin.y + F64(row) * spacing)).sorted_by(x => x)
  for pair in crossings.chunks(2) {
    for column in steps_to_cover(pair[0] - @origin.x, spacing)..steps_to_cover(
      pair[1] - @origin.x,
      spacing,
    ) {
      @distances[row * @columns + column] *= -1.0
    }
  }
}

// The grid point that's nearest to p. Beyond the grid that's on its border, which is far from
// walls.
inline fn Field.nearest_index(self, p: Point) -> (Int, Int) {
  steps = (p - @origin) * (1.0 / spacing) + 0.5
  (steps.x.to_int_clamped(0, @columns - 1), steps.y.to_int_clamped(0, @rows - 1))
}

inline fn Field.at(self, p: Point) -> F64 {
  (column, row) = @nearest_index(p)
  F64(@distances[row * @columns + column])
}

// The gap between some discs and the walls, or if it's negative, the deepest that one sinks in.
// Callers only care about gaps below some `limit`, and get that limit for any other.
pub fn Field.gap(self, clusters: [Cluster], pose: Pose, limit: F64) -> F64 {
  // It never makes a collision up, which could pass a second winner off as a loser.
  claim identical(result, limit) or @is_gap_of_a_disc(clusters, pose, result)

  turn = direction(pose.angle)
  var least = limit
  for cluster in clusters {
    invariant identical(least, limit) or @is_gap_of_a_disc(clusters, pose, least)

    if @gap_to(cluster.around, pose.at, turn) >= least { continue }
    for disc in cluster.discs {
      gap = @gap_to(disc, pose.at, turn)
      if gap < least { least = gap }
    }
  }

  least
}

pub spec fn Field.is_gap_of_a_disc(self, clusters: [Cluster], pose: Pose, gap: F64) -> Bool {
  any cluster in clusters {
    any disc in cluster.discs {
      identical(gap, @at(disc.center.rotate(direction(pose.angle)) + pose.at) - disc.radius)
    }
  }
}

inline fn Field.gap_to(self, disc: Disc, at: Point, turn: Point) -> F64 {
  @at(disc.center.rotate(turn) + at) - disc.radius
}

// Discs that are close together, and one around them all. If that one is clear, so are they.
pub type Cluster { around: Disc, discs: List<Disc> }

// How much wider than its largest disc a cluster may be.
const cluster_spread = 3.0

// The discs have to come largest first.
pub fn clustered(discs: [Disc]) -> List<Cluster> {
  var clusters = List<Cluster>()
  for disc in discs {
    if edit clusters.first_where(
      each => each.radius_to_hold(disc) <= each.discs[0].radius + cluster_spread
    ) is some(cluster) {
      cluster.around.radius = max(cluster.around.radius, cluster.radius_to_hold(disc))
      cluster.discs.push(disc)
    } else {
      clusters.push(Cluster { around: disc, discs: [disc] })
    }
  }

  clusters
}

fn Cluster.radius_to_hold(self, disc: Disc) -> F64 {
  distance(@around.center, disc.center) + disc.radius
}

pub data Disc { center: Point, radius: F64 }

// How near the discs come to each point of the outline that they were sampled at.
const cover_tolerance = 0.3

// Discs that lie wholly inside an outline, and between them come close to all of its edge. The
// largest come first.
pub fn inscribed_discs(outline: Polygon) -> List<Disc> {
  var candidates = List<(Point, Disc)>()
  for edge in outline.edges() {
    normal = (edge.to - edge.from).perpendicular() / distance(edge.from, edge.to)
    inward = if outline.contains(edge.from.mix(edge.to, 0.5) + normal * 0.001) {
      normal
    } else {
      -normal
    }

    for p in geometry.subdivided([edge.from, edge.to], 0.8)[1..] {
      candidates.push((p, largest_disc_touching(outline, p, inward)))
    }
  }

  var discs = List<Disc>()
  for (p, disc) in candidates.sorted_by(((_, each)) => -each.radius) {
    if discs.all(kept => distance(p, kept.center) - kept.radius > cover_tolerance) {
      discs.push(disc)
    }
  }

  discs
}

fn largest_disc_touching(outline: Polygon, p: Point, inward: Point) -> Disc {
  var fits = 0.0, too_big = largest_disc
  while too_big - fits > 0.1 {
    radius = (fits + too_big) / 2.0
    if outline.distance_to_edge(p + inward * radius) > radius - 0.02 {
      fits = radius
    } else {
      too_big = radius
    }
  }

  center = p + inward * fits
  Disc { center, radius: outline.distance_to_edge(center) }
}

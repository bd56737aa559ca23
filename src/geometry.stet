// Plane geometry. Lengths are in millimeters and angles in radians. As on an SVG page, y runs down,
// so a positive angle turns clockwise.
import vectors

pub type Point = vectors.Vec2<F64>

pub fn point(x: F64, y: F64) -> Point { vectors.vec2(x, y) }

// The point at distance 1 from the origin, at this angle from the x axis.
pub fn direction(angle: F64) -> Point { point(angle.cos(), angle.sin()) }

pub fn distance(a: Point, b: Point) -> F64 { (a - b).length() }

// The points of a circular arc, including both ends, no more than 15 degrees apart.
pub fn arc(center: Point, radius: F64, from: F64, to: F64) -> List<Point> {
  steps = max(1, steps_to_cover((to - from).abs().to_degrees(), 15.0))
  List.filled_by(
    steps + 1,
    i => center + direction(from + (to - from) * F64(i) / F64(steps)) * radius,
  )
}

// How many steps of this size it takes to go at least that far.
pub fn steps_to_cover(length: F64, step: F64) -> Int {
  (length / step).ceil().to_int() else panic("a length isn't finite")
}

// Where a shape is: turned about its own origin, and then moved.
pub data Pose { at: Point, angle: F64 }

pub fn Pose.mix(self, other: Pose, fraction: F64) -> Pose {
  Pose { at: @at.mix(other.at, fraction), angle: @angle + (other.angle - @angle) * fraction }
}

// The farthest that a point within `radius` of a shape's origin travels on the way to `other`.
pub fn Pose.travel_to(self, other: Pose, radius: F64) -> F64 {
  distance(@at, other.at) + (other.angle - @angle).abs() * radius
}

pub fn Pose.place(self, points: [Point]) -> List<Point> {
  turn = direction(@angle)
  points.map(p => p.rotate(turn) + @at)
}

// A rectangle whose sides follow the axes.
pub data Bounds { low: Point, high: Point }

pub fn Bounds.of(points: [Point]) -> Bounds {
  var low = points[0], high = points[0]
  for p in points { (low, high) = (low.min(p), high.max(p)) }
  Bounds { low, high }
}

pub fn Bounds.extent(self) -> Point { @high - @low }
pub fn Bounds.area(self) -> F64 { @extent().x * @extent().y }
pub fn Bounds.center(self) -> Point { @low.mix(@high, 0.5) }

pub data Segment { from: Point, to: Point }

pub fn Segment.nearest_to(self, p: Point) -> Point {
  along = @to - @from
  reach = (p - @from).dot(along)
  if reach <= 0.0 { return @from }
  if reach >= along.length_squared() { return @to }
  @from + along * (reach / along.length_squared())
}

// The x at which the segment crosses the level line at y. An end that's on the line counts as above
// it, so that a polygon's corner is never counted twice.
pub fn Segment.x_at(self, y: F64) -> F64? {
  if (@from.y > y) == (@to.y > y) { return none }
  @from.x + (@to.x - @from.x) * (y - @from.y) / (@to.y - @from.y)
}

pub fn Segment.crosses(self, other: Segment) -> Bool { @separates(other) and other.separates(self) }

// Whether the other's ends are on opposite sides of this segment's line.
fn Segment.separates(self, other: Segment) -> Bool {
  along = @to - @from
  along.cross(other.from - @from) * along.cross(other.to - @from) < 0.0
}

// A straight line with no ends. `along` has a length of 1.
pub data Line { through: Point, along: Point }

// Where two lines that aren't parallel meet.
pub fn Line.meet(self, other: Line) -> Point {
  @through + @along * ((other.through - @through).cross(other.along) / @along.cross(other.along))
}

// A closed outline that doesn't cross itself.
pub data Polygon { corners: List<Point> }

// The edge that leaves a corner.
pub fn Polygon.edge(self, index: Int) -> Segment {
  Segment {
    from: @corners[index],
    to: @corners[if index + 1 == @corners.size { 0 } else { index + 1 }],
  }
}

pub fn Polygon.edges(self) -> List<Segment> { List.filled_by(@corners.size, i => @edge(i)) }

pub fn Polygon.placed(self, pose: Pose) -> Polygon { Polygon { corners: pose.place(@corners) } }

// The same piece of paper, face down.
pub fn Polygon.flipped(self) -> Polygon {
  claim result.corners.size == @corners.size
  claim every i, p in result.corners {
    identical(p.x, -@corners[@corners.size - 1 - i].x)
      and identical(p.y, @corners[@corners.size - 1 - i].y)
  }

  Polygon { corners: @corners.reversed().map(p => point(-p.x, p.y)) }
}

// A clockwise outline with each edge moved inward. It crosses itself where the shape is too thin.
pub fn Polygon.inset(self, by: F64) -> Polygon {
  normals =
    @edges().map(edge => (edge.to - edge.from).perpendicular() / distance(edge.from, edge.to))
  corners = List.filled_by(@corners.size, i => {
    (before, after) = (normals[(i - 1).floor_mod(normals.size)], normals[i])
    @corners[i] + (before + after) * (by / (1.0 + before.dot(after)))
  })

  Polygon { corners }
}

pub fn Polygon.bounds(self) -> Bounds { Bounds.of(@corners) }

// How far it reaches from the origin.
pub fn Polygon.radius(self) -> F64 {
  var farthest = 0.0
  for corner in @corners { farthest = max(farthest, corner.length()) }
  farthest
}

pub fn Polygon.area(self) -> F64 {
  var doubled = 0.0
  for edge in @edges() { doubled += edge.from.cross(edge.to) }
  doubled.abs() / 2.0
}

// The shape of a rubber band that's stretched around it: its convex hull.
pub fn Polygon.rubber_band(self) -> Polygon {
  rightward = @corners.sorted_by(p => (p.x, p.y))
  Polygon { corners: half_band(rightward) + half_band(rightward.reversed()) }
}

// The clockwise way around some sorted points, from the first to just before the last.
fn half_band(points: [Point]) -> List<Point> {
  var band = List<Point>()
  for p in points {
    while band.last_items(2) is [a, b] and (b - a).cross(p - a) <= 0.0 { _ = band.pop() }
    band.push(p)
  }

  _ = band.pop()
  band
}

pub fn Polygon.contains(self, p: Point) -> Bool {
  var is_inside = false
  for i in 0..@corners.size {
    if @edge(i).x_at(p.y) is some(x) and x > p.x { is_inside = not is_inside }
  }

  is_inside
}

pub fn Polygon.distance_to_edge(self, p: Point) -> F64 {
  var least = F64.infinity()
  for i in 0..@corners.size {
    least = min(least, (@edge(i).nearest_to(p) - p).length_squared())
  }

  least.sqrt()
}

// How far inside the outline a point is. It's negative outside.
pub fn Polygon.depth(self, p: Point) -> F64 {
  if @contains(p) { @distance_to_edge(p) } else { -@distance_to_edge(p) }
}

// The shortest distance between two polygons, which is 0 if they overlap.
pub fn Polygon.gap_to(self, other: Polygon) -> F64 {
  if @contains(other.corners[0]) or other.contains(@corners[0]) { return 0.0 }
  other_edges = other.edges()
  if @edges().any(edge => other_edges.any(other_edge => edge.crosses(other_edge))) { return 0.0 }

  var least = F64.infinity()
  for corner in @corners { least = min(least, other.distance_to_edge(corner)) }
  for corner in other.corners { least = min(least, @distance_to_edge(corner)) }
  least
}

// Adds points along a chain of them, so that no two neighbors are more than `spacing` apart.
pub fn subdivided(points: [Point], spacing: F64) -> List<Point> {
  var finer = copy points.first_items(1)
  for i in 1..points.size {
    steps = steps_to_cover(distance(points[i - 1], points[i]), spacing)
    for step in 1..=steps {
      finer.push(points[i - 1].mix(points[i], F64(step) / F64(steps)))
    }
  }

  finer
}

// The corners, and then the first one again.
pub fn Polygon.closed(self) -> List<Point> { @corners + [@corners[0]] }

pub fn rectangle(left: F64, top: F64, right: F64, bottom: F64) -> Polygon {
  Polygon {
    corners: [point(left, top), point(right, top), point(right, bottom), point(left, bottom)],
  }
}

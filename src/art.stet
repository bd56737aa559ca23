// Pen strokes, and ways to draw, move and trim them.
import math { tau }
import ./geometry { Point, Polygon, Pose, arc, distance, point, subdivided }

// Each stroke is a chain of two or more points, which the pen draws without lifting.
pub data Art { strokes: List<List<Point>> = [] }

pub fn Art.path(edit self, take points: List<Point>) {
  require points.size >= 2

  @strokes.push(points)
}

pub fn Art.line(edit self, from: Point, to: Point) { @path([from, to]) }
pub fn Art.outline(edit self, polygon: Polygon) { @path(polygon.closed()) }
pub fn Art.circle(edit self, center: Point, radius: F64) { @path(arc(center, radius, 0.0, tau)) }
pub fn Art.add(edit self, take other: Art) { @strokes.append(other.strokes) }

// Draws every other piece of a chain, in pieces that are at most `dash` long.
pub fn Art.dashes(edit self, points: [Point], dash: F64) {
  ends = subdivided(points, dash)
  for i in 1..ends.size by 2 { @line(ends[i - 1], ends[i]) }
}

// Draws a chain with an arrowhead on its last point.
pub fn Art.arrow(edit self, points: [Point], head: F64) {
  tip = points[points.size - 1]
  back = (points[points.size - 2] - tip).normalize() else panic("an arrow has no direction")
  side = back.perpendicular() * 0.55
  @path(copy points)
  @path([tip + (back + side) * head, tip, tip + (back - side) * head])
}

pub fn Art.mapped(self, move: fn(Point) -> Point) -> Art {
  Art { strokes: @strokes.map(stroke => stroke.map(p => move(p))) }
}

pub fn Art.placed(self, pose: Pose) -> Art {
  Art { strokes: @strokes.map(stroke => pose.place(stroke)) }
}

// How near to the true place `trimmed` ends a stroke.
pub const trim_tolerance = 0.05

// Keeps the parts where `room` isn't negative. It has to be a distance, such as Polygon.depth,
// since the walk along each stroke strides as far as that says is safe.
pub fn Art.trimmed(self, room: fn(Point) -> F64) -> Art {
  var kept = Art {}
  for stroke in @strokes {
    var run = List<Point>()
    for i in 1..stroke.size {
      (from, to) = (stroke[i - 1], stroke[i])
      length = distance(from, to)
      var done = 0.0, previous = from
      loop {
        is_end = done >= length
        here = if is_end { to } else { from.mix(to, done / length) }
        space = room(here)
        if space < 0.0 {
          if not run.is_empty() { kept.finish(replace(edit run, []) + [previous]) }
        } else if run.is_empty() or is_end {
          run.push(here)
        }

        if is_end { break }
        previous = here
        done += max(space.abs() - trim_tolerance / 2.0, trim_tolerance)
      }
    }

    kept.finish(run)
  }

  kept
}

// Keeps a stroke unless it has shrunk to a speck, which a pen would draw as a blot.
fn Art.finish(edit self, take run: List<Point>) {
  run.dedup()
  if run.any(p => distance(p, run[0]) >= 0.1) { @path(run) }
}

// Rubs out what an opaque shape would hide, with a thin halo around it.
pub fn Art.behind(self, shape: Polygon, halo: F64) -> Art { @trimmed(p => -shape.depth(p) - halo) }

// Parallel lines that rise to the right and fill a shape.
pub fn hatching(shape: Polygon, spacing: F64) -> Art {
  bounds = shape.bounds()
  height = bounds.extent().y
  var lines = Art {}, x = bounds.low.x - height
  while x < bounds.high.x {
    lines.line(point(x, bounds.high.y), point(x + height, bounds.low.y))
    x += spacing
  }

  lines.trimmed(p => shape.depth(p))
}

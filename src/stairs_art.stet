// The decoration on the floor and on the walls.
import math { pi }
import ./art { Art, hatching }
import ./geometry { Point, Polygon, Pose, arc, distance, point, rectangle }
import ./lettering
import ./stairs { Patch, Stairs, frame_depth }

const tread_depth = 13.0

pub fn wall_outlines(stairs: Stairs) -> Art {
  var art = Art {}
  for wall in stairs.walls { art.outline(wall) }
  art
}

// The steps of both flights, and the threshold.
fn treads(stairs: Stairs) -> Art {
  var art = Art {}
  for flight in [stairs.lower, stairs.upper] {
    var forward = flight.length
    while forward > 2.0 {
      art.path(across(flight, forward))
      forward -= tread_depth
    }
  }

  art.path(across(stairs.room, 0.0))
  art.path(across(stairs.room, frame_depth))
  art.trimmed(p => stairs.room_at(p))
}

// The treads, the winding steps on the turn and the door's swing, with gaps for the floor's signs.
pub fn floor_pattern(stairs: Stairs) -> Art {
  var art = treads(stairs)
  for jamb in across(stairs.room, 0.0) {
    art.line(stairs.post.mix(jamb, stairs.post_radius / distance(stairs.post, jamb)), jamb)
  }

  room = stairs.room
  swing = arc(point(0.0, 0.0), 1.0, 0.0, pi / 2.0).map(p => {
    room.at(frame_depth + p.y * (room.length - frame_depth - 3.0), (p.x - 0.5) * room.width)
  })

  art.dashes(swing, 2.0)
  art.line(room.at(frame_depth, -room.width / 2.0), swing[swing.size - 1])

  for sign in signs(stairs) { art = art.behind(sign.plate(), 1.5) }
  art
}

// The words on the floor, and the arrows that show the way up.
pub fn floor_signs(stairs: Stairs) -> Art {
  var art = Art {}
  for sign in signs(stairs) { art.add(lettering.text(sign.words, sign.at, sign.height)) }
  art.arrow([stairs.lower.at(34.0, 0.0), stairs.lower.at(stairs.lower.length - 6.0, 0.0)], 4.0)
  art.arrow([stairs.upper.at(stairs.upper.length - 6.0, 0.0), stairs.upper.at(36.0, 0.0)], 4.0)
  art
}

data Sign { words: Text, at: Point, height: F64 }

fn signs(stairs: Stairs) -> List<Sign> {
  room = stairs.room
  [
    Sign { words: "start", at: stairs.lower.at(17.0, 0.0), height: 5.0 },
    Sign { words: "finish", at: stairs.upper.at(17.0, 0.0), height: 5.0 },
    Sign {
      words: stairs.room_name,
      at: room.at((room.length + frame_depth) / 2.0, 0.0),
      height: 3.2,
    },
  ]
}

fn Sign.plate(self) -> Polygon {
  half = point(lettering.text_width(@words, @height), @height) / 2.0
  rectangle(-half.x, -half.y, half.x, half.y).placed(Pose { at: @at, angle: 0.0 })
}

// Hatching on the walls, rings on the post and fins on the radiator.
pub fn wall_pattern(stairs: Stairs, spacing: F64) -> Art {
  var art = Art {}
  for wall in stairs.walls { art.add(hatching(wall, spacing)) }

  radiator = Patch {
    ..stairs.radiator,
    near: stairs.radiator.at(-2.0, 0.0),
    length: stairs.radiator.length + 2.0,
  }

  art = art.behind(radiator.outline(), 0.0)
    .trimmed(p => distance(p, stairs.post) - stairs.post_radius)
  for ring in [0.25, 0.55, 0.8] { art.circle(stairs.post, stairs.post_radius * ring) }

  art.path(across(radiator, 0.0))
  for fin in -5..=5 {
    sideways = F64(fin) * (radiator.width - 6.0) / 10.0
    art.line(radiator.at(0.0, sideways), radiator.at(radiator.length - 1.2, sideways))
  }

  art
}

fn across(patch: Patch, forward: F64) -> List<Point> {
  [patch.at(forward, -patch.width / 2.0), patch.at(forward, patch.width / 2.0)]
}

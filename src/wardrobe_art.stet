// The decoration on a wardrobe: its doors, drawers and moldings, its letter, its firm's name and
// its round.
import math { pi, tau }
import ./art { Art, hatching }
import ./geometry { Point, Polygon, Pose, arc, direction, distance, point, rectangle, subdivided }
import ./lettering
import ./race { Round }
import ./wardrobe { Doors, Wardrobe, drawer_height }

// The width of the side panel, and the distance of the black border from the cutting line.
const side_width = 8.0
const border = 1.3

// The strokes for two pens, all inside the border.
pub data Decoration { lines: Art, color: Art }

pub fn decorate(wardrobe: Wardrobe, letter: Str, firm: Str?, round: Round? = none) -> Decoration {
  painted = body(wardrobe, firm, round)
  var lines = painted.lines, color = painted.color
  (top, bottom) = (wardrobe.body_top(), wardrobe.body_bottom())
  for y in [top, top + 1.2, bottom - 1.2] { lines.line(point(-50.0, y), point(50.0, y)) }

  badge = point(0.0, top - 3.2)
  lines = lines.trimmed(p => distance(p, badge) - 3.8)
  lines.circle(badge, 3.8)
  lines.add(lettering.text(letter, badge, 4.2))
  color.add(sunburst(badge, top))
  color.add(hatching(rectangle(-30.0, bottom - 0.6, 30.0, bottom + 9.0), 1.5))

  outline = wardrobe.outline()
  lines = lines.trimmed(p => outline.depth(p) - border)
  var frame = Art {}
  frame.outline(outline.inset(border))
  lines.add(frame.trimmed(p => outline.depth(p) - border + 0.15))
  Decoration { lines, color: color.trimmed(p => outline.depth(p) - border - 0.4) }
}

// Rays that fill the cornice.
fn sunburst(badge: Point, floor: F64) -> Art {
  var art = Art {}
  for degrees in -8..=188 by 7 {
    ray = direction(-F64(degrees).to_radians())
    art.line(badge + ray * 4.8, badge + ray * 32.0)
  }

  art.trimmed(p => floor - 0.7 - p.y)
}

fn body(wardrobe: Wardrobe, firm: Str?, round: Round?) -> Decoration {
  half = wardrobe.style.width / 2.0
  (left, right) = (side_width - half, half - border)
  (top, bottom) = between_moldings(wardrobe)
  drawers_top = wardrobe.drawers_top()
  drawers_bottom = drawers_top + 2.0 * drawer_height

  // The front is drawn flat, and then bowed.
  var front = Decoration { lines: Art {}, color: Art {} }
  front.lines.line(point(left, top), point(left, bottom))
  front.add_doors(wardrobe.style.doors, point(left, top), point(right, drawers_top))
  if bottom - drawers_bottom > 5.0 {
    front.add_doors(:paneled, point(left, drawers_bottom), point(right, bottom))
  }

  for row in 0..2 {
    y = drawers_top + F64(row) * drawer_height
    front.lines.line(point(left, y), point(right + 1.0, y))
    if row == 0 or round is none {
      front.add_knobs(left, right, y + drawer_height / 2.0 - 0.4 * F64(row))
    }
  }

  if drawers_bottom < bottom {
    front.lines.line(point(left, drawers_bottom), point(right + 1.0, drawers_bottom))
  }

  var whole = Decoration {
    lines: bowed(front.lines, wardrobe),
    color: bowed(front.color, wardrobe),
  }

  if wardrobe.drawer_reach() is some(reach) {
    whole.open_drawer(left, reach - border, right - left, drawers_top)
  }

  if round is some(number) { whole.lines.add(round_mark(wardrobe, number)) }
  if firm is some(name) { whole.lines.add(name_on_side(wardrobe, name)) }
  whole
}

// The top and the bottom of the body, inside its moldings.
fn between_moldings(wardrobe: Wardrobe) -> (F64, F64) {
  (wardrobe.body_top() + 1.2, wardrobe.body_bottom() - 1.2)
}

// The firm's name runs up the side panel.
pub fn name_on_side(wardrobe: Wardrobe, firm: Str) -> Art {
  (top, bottom) = between_moldings(wardrobe)
  name = lettering.label(firm, point(0.0, 0.0), bottom - top - 5.0, 3.6)
  side = point((border + side_width) / 2.0 - wardrobe.style.width / 2.0, (top + bottom) / 2.0)
  name.placed(Pose { at: side, angle: -pi / 2.0 })
}

// It takes the place of the lower drawer's knobs. That drawer is never open, and has nothing else
// on it.
fn round_mark(wardrobe: Wardrobe, round: Round) -> Art {
  middle = point((side_width - border) / 2.0, wardrobe.drawers_top() + 1.5 * drawer_height - 0.4)
  lettering.text("R{round}", on_bow(wardrobe, middle), 3.6)
}

fn bowed(flat: Art, wardrobe: Wardrobe) -> Art {
  if wardrobe.style.front == :flat { return flat }
  fine = Art { strokes: flat.strokes.map(stroke => subdivided(stroke, 2.0)) }
  fine.mapped(p => on_bow(wardrobe, p))
}

// The far edge of the front moves by the whole bow, and the near edge by less.
fn on_bow(wardrobe: Wardrobe, p: Point) -> Point {
  point(p.x + wardrobe.bow_at(p.y) * (p.x / wardrobe.style.width + 0.5), p.y)
}

fn Decoration.add_knobs(edit self, left: F64, right: F64, y: F64) {
  for share in [0.28, 0.72] { @lines.circle(point(left + (right - left) * share, y), 1.1) }
}

// Draws the drawer's front out at `reach`, with its side showing and a sock hanging over it.
fn Decoration.open_drawer(edit self, left: F64, reach: F64, width: F64, top: F64) {
  bottom = top + drawer_height
  whole = rectangle(left + 0.3, top + 0.3, reach + 5.0, bottom - 0.3)
  @lines = @lines.behind(whole, 0.0)
  @color = @color.behind(whole, 0.0)

  face = rectangle(reach - width, top + border, reach + 5.0, bottom - border)
  var drawer = Art {}
  drawer.outline(rectangle(left, top + border, reach + 5.0, bottom - border))
  drawer.add(hatching(rectangle(left, top + border, reach - width, bottom - border), 1.1))
  drawer.line(face.corners[0], face.corners[3])
  for share in [0.2, 0.8] {
    drawer.circle(point(reach - width * share, top + drawer_height / 2.0), 1.1)
  }

  @lines.add(drawer)

  shape = [
    (-1.6, 0.0),
    (1.6, 0.0),
    (1.6, 4.6),
    (0.6, 5.6),
    (-2.6, 5.6),
    (-3.2, 4.6),
    (-2.6, 3.5),
    (-1.6, 3.2),
  ]
  sock = Polygon {
    corners: shape.map(((x, y)) => point(reach - width / 2.0 + 0.6 + x, top + border + y)),
  }

  @lines.outline(sock)
  @color.add(hatching(sock, 1.0))
}

// A pair of doors that fill a rectangle.
fn Decoration.add_doors(edit self, doors: Doors, low: Point, high: Point) {
  middle = low.mix(high, 0.5)
  @lines.line(point(middle.x, low.y), point(middle.x, high.y))
  for side in [-1.0, 1.0] {
    @lines.circle(middle + point(side * 1.2, 0.0), 0.6)
    half = point((high.x - low.x) / 4.0 - 1.7, (high.y - low.y) / 2.0 - 2.0)
    center = middle + point(side * (half.x + 2.3), 0.0)
    panel = panel_shape(doors, half).placed(Pose { at: center, angle: 0.0 })
    @lines.outline(panel)
    @color.add(panel_filling(doors, panel))
  }
}

fn panel_shape(doors: Doors, half: Point) -> Polygon {
  match doors {
    :paneled | :louvered => rectangle(-half.x, -half.y, half.x, half.y)
    :mirrored => Polygon { corners: arc(point(0.0, 0.0), 1.0, 0.0, tau)[1..].map(p => p * half) }
    :diamond => Polygon {
      corners: [point(0.0, -half.y), point(half.x, 0.0), point(0.0, half.y), point(-half.x, 0.0)],
    }
    :gothic => {
      rise = min(3.0 * half.x, half.y)
      shoulder = arc(point(-1.0, 0.0), 2.0, 0.0, pi / 3.0)
        .map(p => point(p.x * half.x, rise * (1.0 - p.y / 1.732) - half.y))
      other = shoulder.reversed()[1..].map(p => point(-p.x, p.y))
      Polygon { corners: shoulder + other + [point(-half.x, half.y), half] }
    }
  }
}

fn panel_filling(doors: Doors, panel: Polygon) -> Art {
  bounds = panel.bounds()
  var art = Art {}
  match doors {
    :paneled => art.outline(panel.inset(min(1.1, bounds.extent().y / 3.0)))
    :diamond => art = hatching(panel, 1.5)
    :gothic => {
      art = hatching(panel, 3.0)
      art.add(art.mapped(p => point(2.0 * bounds.center().x - p.x, p.y)))
    }
    :louvered => {
      for p in subdivided([bounds.low, point(bounds.low.x, bounds.high.y)], 1.8) {
        art.line(p, point(bounds.high.x, p.y))
      }
    }
    :mirrored => {
      for drop in [-4.5, -3.0, 2.5] {
        art.line(
          bounds.center() + point(-9.0, drop + 11.0),
          bounds.center() + point(9.0, drop - 11.0),
        )
      }
    }
  }

  art.trimmed(p => panel.depth(p) - 0.5)
}

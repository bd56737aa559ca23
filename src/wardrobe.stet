// A paper wardrobe's outline. It's drawn in three-quarter view with its front to the right, so that
// a bowed front or an open drawer sticks out on that side. The origin is in the middle of its body.
import math { pi }
import random { Rng }
import ./dice
import ./geometry { Point, Polygon, point }

pub type Cornice = crown | pediment | bonnet | swan_neck | battlements | stepped | pagoda
pub type Front = flat | bowed | pot_bellied | serpentine
pub type Feet = bun | bracket | splayed | plinth | peg
pub type Doors = paneled | mirrored | louvered | diamond | gothic

// Everything about a wardrobe but its height, which is chosen to suit the stairs.
pub data Style {
  cornice: Cornice,
  front: Front,
  feet: Feet,
  doors: Doors,
  width: F64,         // of the body alone
  overhang: F64,      // of the cornice, on each side
  bulge: F64,         // of a front that isn't flat
  drawer_level: F64,  // 0 if the drawers are in the middle of the body, and 1 at its foot
  pull: F64?,         // how far the top drawer is open
}

// What tells two wardrobes apart at a glance.
pub data Look { cornice: Cornice, front: Front, feet: Feet }

pub fn Style.look(self) -> Look { Look { cornice: @cornice, front: @front, feet: @feet } }

pub fn Style.random(edit rng: Rng, cornice: Cornice) -> Style {
  front = dice.one_of(edit rng, Front.all)

  // A flat front always has an open drawer, so that no wardrobe is a plain box.
  is_open = front == :flat or rng.chance(0.5)
  Style {
    cornice,
    front,
    feet: dice.one_of(edit rng, Feet.all),
    doors: dice.one_of(edit rng, Doors.all),
    width: dice.between(edit rng, 24.0, 37.0),
    overhang: dice.between(edit rng, 2.0, 7.0),
    bulge: dice.between(edit rng, 3.5, 9.0),
    drawer_level: dice.one_of(edit rng, [0.0, 1.0]),
    pull: if is_open { dice.between(edit rng, 5.0, 20.0) } else { none },
  }
}

// Another style with much the same build. It's usually close, but can be any that `random` draws.
pub fn Style.variation(self, edit rng: Rng, cornice: Cornice) -> Style {
  fresh = Style.random(edit rng, cornice)
  drift = rng.float().powi(2)
  front = dice.one_of(edit rng, [@front, fresh.front])
  Style {
    ..fresh,
    front,
    feet: dice.one_of(edit rng, [@feet, fresh.feet]),
    width: toward(@width, fresh.width, drift),
    overhang: toward(@overhang, fresh.overhang, drift),
    bulge: toward(@bulge, fresh.bulge, drift),
    drawer_level: if rng.chance(drift) { fresh.drawer_level } else { @drawer_level },
    pull: match (@pull, fresh.pull) {
      (some(own), some(other)) => toward(own, other, drift)
      else => if front == :flat {
        @pull else fresh.pull
      } else {
        dice.one_of(edit rng, [@pull, fresh.pull])
      }
    },
  }
}

fn toward(from: F64, to: F64, share: F64) -> F64 { from + (to - from) * share }

// A shorter wardrobe has no room for its doors, and two rows of taller ones don't fit on a page.
pub const least_height = 64
pub const most_height = 116
pub type Height = Int where least_height <= it <= most_height

pub const cornice_height = 14.0
pub const foot_height = 7.0
pub const drawer_height = 9.0

pub data Wardrobe { style: Style, height: Height }

pub fn Wardrobe.body_top(self) -> F64 { cornice_height - F64(@height) / 2.0 }
pub fn Wardrobe.body_bottom(self) -> F64 { F64(@height) / 2.0 - foot_height }

// The top of the two drawers.
pub fn Wardrobe.drawers_top(self) -> F64 {
  lowest = @body_bottom() - 2.0 * drawer_height
  lowest - (1.0 - @style.drawer_level) * (lowest - @body_top()) * 0.35
}

// How far the front bows out at a height.
pub fn Wardrobe.bow_at(self, y: F64) -> F64 {
  down = (y - @body_top()) / (@body_bottom() - @body_top())
  @style.bulge * match @style.front {
    :flat => 0.0
    :bowed => (pi * down).sin()
    :pot_bellied => (pi * down * down).sin()
    :serpentine => (2.0 * pi * down).sin().powi(2)
  }
}

pub fn Wardrobe.front_at(self, y: F64) -> Point { point(@style.width / 2.0 + @bow_at(y), y) }

// Where the open drawer's far edge is, if one is open.
pub fn Wardrobe.drawer_reach(self) -> F64? {
  top = @drawers_top()
  max(@front_at(top).x, @front_at(top + drawer_height).x) + try @style.pull
}

// The part of the drawer that sticks out, clockwise from where it leaves the front, if one is open.
pub fn Wardrobe.open_drawer(self) -> Polygon? {
  reach = try @drawer_reach()
  (top, bottom) = (@drawers_top(), @drawers_top() + drawer_height)
  Polygon { corners: [@front_at(top), point(reach, top), point(reach, bottom), @front_at(bottom)] }
}

// The same wardrobe, with its drawer shut.
pub fn Wardrobe.shut(self) -> Wardrobe {
  Wardrobe { ..self, style: Style { ..@style, pull: none } }
}

// The cutting line, clockwise from the top left of the body.
pub fn Wardrobe.outline(self) -> Polygon {
  half = @style.width / 2.0
  (top, bottom) = (@body_top(), @body_bottom())
  var corners = mirrored(cornice_profile(@style.cornice, half, @style.overhang))
    .map(p => { point(-p.x, top - p.y) })

  if @open_drawer() is some(drawer) {
    corners.append(@front_between(top, @drawers_top()))
    corners.extend(drawer.corners)
    corners.append(@front_between(@drawers_top() + drawer_height, bottom))
  } else {
    corners.append(@front_between(top, bottom))
  }

  corners.append(mirrored(foot_profile(@style.feet, half)).map(p => point(p.x, bottom + p.y)))
  Polygon { corners }
}

// The front's corners between two heights, but not at them.
fn Wardrobe.front_between(self, top: F64, bottom: F64) -> List<Point> {
  steps = if @style.front == :flat { 1 } else { geometry.steps_to_cover(bottom - top, 3.0) }
  List.filled_by(steps - 1, i => @front_at(top + (bottom - top) * F64(i + 1) / F64(steps)))
}

// A profile is the right half of a shape, from the body's corner to the center line, with y
// measured away from the body.
fn mirrored(profile: [(F64, F64)]) -> List<Point> {
  var whole = profile.map(((x, y)) => point(x, y))
  for (x, y) in reverse profile {
    if x != 0.0 { whole.push(point(-x, y)) }
  }

  whole
}

// The points of `shape` from just after 0 to 1.
fn curve(shape: fn(F64) -> (F64, F64)) -> List<(F64, F64)> {
  List.filled_by(8, i => shape(F64(i + 1) / 8.0))
}

fn cornice_profile(cornice: Cornice, half: F64, overhang: F64) -> List<(F64, F64)> {
  (eave, top) = (half + overhang, cornice_height)
  var profile: List<(F64, F64)> = [(half, 0.0)]
  match cornice {
    :crown => profile.extend([(half + 1.0, 4.0), (eave, 9.0), (eave + 1.0, 9.0), (eave + 1.0, top)])
    :pediment => profile.extend([(eave, 0.0), (eave, 4.0), (0.0, top)])
    :bonnet => {
      profile.extend([
        (half + overhang / 2.0, 0.0),
        (half + overhang / 2.0, 3.5),
        (half - 1.0, 3.5),
      ])
      profile.append(curve(t => {
        ((half - 1.0) * (pi / 2.0 * (1.0 - t)).sin(), 3.5 + (top - 3.5) * (pi / 2.0 * t).sin())
      }))
    }
    :swan_neck => {
      profile.extend([(eave, 1.5), (eave, 5.5)])
      profile.append(
        curve(t => (eave + (5.0 - eave) * t, 5.5 + (top - 5.5) * t * t * (3.0 - 2.0 * t)))
      )
      profile.extend([(3.0, top - 1.5), (4.0, top - 4.0), (0.0, top - 5.5)])
    }
    :battlements => {
      (outer, inner, notch) = (eave * 0.6, eave * 0.2, top - 4.5)
      profile.extend([
        (eave, 3.0),
        (eave, top),
        (outer, top),
        (outer, notch),
        (inner, notch),
        (inner, top),
      ])
    }
    :stepped => {
      (outer, inner) = (half * 0.72, half * 0.42)
      profile.extend([(half, 4.0), (outer, 4.0), (outer, 9.0), (inner, 9.0), (inner, top)])
    }
    :pagoda => {
      profile.extend([(eave, 2.0), (eave + 1.5, 8.0)])
      profile.append(curve(t => (eave - 2.0 + (5.0 - eave) * t, 6.0 + (top - 6.0) * t * t)))
    }
  }

  profile
}

fn foot_profile(feet: Feet, half: F64) -> List<(F64, F64)> {
  floor = foot_height
  var profile: List<(F64, F64)> = [(half, 0.0)]
  match feet {
    :bun => {
      profile.extend([(half - 2.0, 1.0), (half - 0.7, 3.0), (half - 1.0, 5.5), (half - 3.0, floor)])
      profile.extend([(half - 7.0, floor), (half - 9.0, 5.5), (half - 9.3, 3.0), (half - 8.0, 1.0)])
    }
    :bracket => profile.extend([
      (half + 1.5, 1.5),
      (half + 1.5, floor),
      (half - 5.0, floor),
      (half - 6.5, 4.0),
      (half - 10.0, 2.0),
    ])
    :splayed => profile.extend([
      (half + 1.0, 3.0),
      (half + 5.0, floor),
      (half - 2.0, floor),
      (half - 8.0, 1.5),
    ])
    :plinth => profile.extend([(half + 3.0, 2.5), (half + 3.0, floor)])
    :peg => profile.extend([(half - 3.0, floor), (half - 7.5, floor), (half - 9.0, 1.0)])
  }

  profile
}

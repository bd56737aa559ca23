// Helpers that several modules' tests share.
import random
import ./geometry { Bounds, Point, Polygon, point, rectangle }
import ./stairs { Patch, Stairs }
import ./wardrobe { Cornice, Height, Style, Wardrobe }

// Whether an outline can be cut out in one piece: no edge is a dot, and none crosses another.
pub fn is_simple(polygon: Polygon) -> Bool {
  edges = polygon.edges()
  edges.all(
    edge => (edge.to - edge.from).length() > 0.01 and not edges.any(other => edge.crosses(other))
  )
}

// A bare right-angled turn, 50 mm wide. The longest plank of width w that gets around it is known
// to be 2 * (50 * sqrt(2) - w) long.
pub fn bare_turn() -> Stairs {
  var rng = random.new(0)
  inner = rectangle(50.0, 50.0, 160.0, 160.0)
  corners = [(-8.0, -8.0), (160.0, -8.0), (160.0, 0.0), (0.0, 0.0), (0.0, 160.0), (-8.0, 160.0)]
  Stairs {
    ..Stairs.random(edit rng),
    lower: Patch { near: point(25.0, 160.0), ahead: point(0.0, -1.0), width: 50.0, length: 110.0 },
    upper: Patch { near: point(160.0, 25.0), ahead: point(-1.0, 0.0), width: 50.0, length: 110.0 },
    room: Patch { near: point(1.0, 1.0), ahead: point(-0.6, -0.8), width: 1.0, length: 1.0 },
    post: point(50.0, 50.0),
    walls: [inner, Polygon { corners: corners.map(((x, y)) => point(x, y)) }],
  }
}

pub fn plank(width: F64, length: F64) -> Polygon {
  rectangle(-width / 2.0, -length / 2.0, width / 2.0, length / 2.0)
}

pub fn random_wardrobe(seed: u32, cornice: Cornice, height: Height) -> Wardrobe {
  var rng = random.new(seed)
  Wardrobe { style: Style.random(edit rng, cornice), height }
}

pub fn bounds_of(strokes: [List<Point>]) -> Bounds { Bounds.of(strokes.flat_map(stroke => stroke)) }

pub data SvgPath { points: List<Point>, is_closed: Bool }

pub fn paths_in(svg: Str) -> List<SvgPath> {
  svg.lines().filter_map(line => {
    commands = try (try line.strip_prefix(`<path d="M`)).strip_suffix(`"/>`)
    numbers = commands.trim_suffix("Z")
      .replace("L", " ")
      .words()
      .map(word => word.to_float() else panic("it isn't a number"))
    SvgPath {
      points: numbers.chunks(2).map(pair => point(pair[0], pair[1])),
      is_closed: commands.ends_with("Z"),
    }
  })
}

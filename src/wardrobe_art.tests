import random
import ./geometry { Bounds }
import ./helpers { bounds_of, random_wardrobe }
import ./wardrobe { Cornice, Front, Height, Style }

test "decoration stays inside the outline, clear of the scissors" (
  seed: u32,
  cornice: Cornice,
  height: Height,
) {
  wardrobe = random_wardrobe(seed, cornice, height)
  outline = wardrobe.outline()
  decoration = decorate(wardrobe, "A", "Heave & Ho")
  for art in [decoration.lines, decoration.color] {
    expect art.strokes.size > 15
    expect art.strokes.all(stroke => stroke.all(p => outline.depth(p) > 1.1))
  }
}

// The mark is whole, tall enough, and over 1 mm from the cut. No other stroke comes within a pen's
// width of its bounds, and it has taken the place of two knobs and nothing else.
fn expect_clear_mark(wardrobe: Wardrobe, round: Round) {
  mark = round_mark(wardrobe, round).strokes
  marked = decorate(wardrobe, "A", "Grunt & Daughter", round)
  expect mark.all(stroke => marked.lines.strokes.has(stroke))

  Bounds { low, high } = bounds_of(mark)
  plate = rectangle(low.x, low.y, high.x, high.y)
  outline = wardrobe.outline()
  expect high.y - low.y >= 2.5
  expect subdivided(plate.closed(), 0.2).all(p => outline.depth(p) > 1.2)

  others = marked.lines.strokes.filter(stroke => not mark.has(stroke))
  expect (others + marked.color.strokes).all(stroke => {
    subdivided(stroke, 0.2).all(p => plate.depth(p) < -0.5)
  })

  plain = decorate(wardrobe, "A", "Grunt & Daughter")
  lost = plain.lines.strokes.filter(stroke => not others.has(stroke))
  expect marked.color == plain.color and lost.size == 2
  expect lost.all(stroke => stroke.all(p => (p.y - plate.bounds().center().y).abs() < 1.11))
}

test "any wardrobe has room for its round" (
  seed: u32,
  cornice: Cornice,
  height: Height,
  round: Round,
) {
  expect_clear_mark(random_wardrobe(seed, cornice, height), round)
}

test "the narrowest wardrobes have room for their round, however steeply their fronts bow" {
  var rng = random.new(1)
  style = Style {
    ..Style.random(edit rng, :crown),
    front: each(Front.all),
    width: 24.0,
    bulge: each(3.5, 9.0),
    drawer_level: each(0.0, 1.0),
    pull: each(5.0, 20.0),
  }

  expect_clear_mark(Wardrobe { style, height: each(64, 80, 116) }, 6)
}

// The name's strokes are all there and over 2 mm tall, and no letter touches another or any other
// stroke. The name has to be made of Qs, whose tails hang below the line.
fn expect_clear_name(wardrobe: Wardrobe, name: Str) {
  (named, blank) = (decorate(wardrobe, "A", name, 6), decorate(wardrobe, "A", none, 6))
  strokes = named.lines.strokes.filter(stroke => not blank.lines.strokes.has(stroke))
  expect strokes.size == 2 * name.count("Q") and named.color == blank.color

  letters = strokes.chunks(2).map(pair => {
    expect pair[0].size == 9 and Bounds.of(pair[0]).extent().x > 2.0
    Bounds { low, high } = Bounds.of(pair[0] + pair[1])
    rectangle(low.x, low.y, high.x, high.y)
  })

  pen = 0.35
  for i, letter in letters { expect letters[..i].all(other => letter.gap_to(other) > pen) }

  Bounds { low, high } = bounds_of(strokes)
  plate = rectangle(low.x, low.y, high.x, high.y)
  expect (blank.lines.strokes + blank.color.strokes).all(stroke => {
    subdivided(stroke, 0.2).all(p => plate.depth(p) < -pen)
  })
}

test "any wardrobe has room for the longest name" (seed: u32, cornice: Cornice, height: Height) {
  expect_clear_name(random_wardrobe(seed, cornice, height), "Q".repeat(30))
}

test "the shortest wardrobe has room for a name that only just fits, or has to break" {
  var rng = random.new(1)
  style = Style { ..Style.random(edit rng, :crown), front: :flat, width: 24.0, pull: 5.0 }
  lengths = List.filled_by(16, i => "Q".repeat(15 + i))
  spaced = [1, 9, 10, 19, 20].map(n => "Q".repeat(n) + " " + "Q".repeat(29 - n))
  name = each(lengths + spaced)
  expect_clear_name(Wardrobe { style, height: 64 }, name)
}

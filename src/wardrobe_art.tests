import random
import ./wardrobe { Cornice, Height, Style }

test "decoration stays inside the outline, clear of the scissors" (
  seed: u32,
  cornice: Cornice,
  height: Height,
) {
  var rng = random.new(seed)
  wardrobe = Wardrobe { style: Style.random(edit rng, cornice), height }
  outline = wardrobe.outline()
  decoration = decorate(wardrobe, "A", "Heave & Ho")
  for art in [decoration.lines, decoration.color] {
    expect art.strokes.size > 15
    expect art.strokes.all(stroke => stroke.all(p => outline.depth(p) > 1.1))
  }
}

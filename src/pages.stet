// Lays out the sheets that the players get.
import ./art { Art }
import ./geometry { Point, Pose, point }
import ./lettering
import ./lineup { Lineup }
import ./sheet { Name, Sheet }
import ./stairs { Stairs }
import ./stairs_art
import ./wardrobe_art

// Draws the heading that every sheet has, and a line of instructions at its foot.
pub fn titled(take sheet: Sheet, footnote: Str) -> Sheet {
  sheet.draw(:black, lettering.text("It went up somehow", point(105.0, 15.0), 9.0))
  sheet.draw(:blue, lettering.text(sheet.name.heading(), point(105.0, 25.5), 3.6))
  height = lettering.height_to_fit(footnote, 188.0, 2.6)
  sheet.draw(:black, lettering.text(footnote, point(105.0, 285.5), height))
  sheet
}

// Captions stand in columns that are 64 mm apart. The longest names spread to 61.4 mm.
pub fn caption(words: Str, at: Point, tallest: F64) -> Art {
  lettering.caption(words, at, 56.0, tallest)
}

pub fn stairs(seed: Int, stairs: Stairs) -> Sheet {
  var sheet = Sheet(Name { seed, subject: "stairs" })
  sheet.draw(:black, stairs_art.wall_outlines(stairs))
  sheet.draw(:blue, stairs_art.wall_pattern(stairs, 4.0))
  sheet.draw(:blue, stairs_art.floor_pattern(stairs))
  sheet.draw(:orange, stairs_art.floor_signs(stairs))
  sheet.draw(:black, rules(stairs))
  titled(sheet, "One for each player. Don't cut this one. Glue the walls on the hatching.")
}

pub fn walls(seed: Int, stairs: Stairs) -> Sheet {
  var sheet = Sheet(Name { seed, subject: "walls" }, stairs.walls)
  sheet.draw(:black, stairs_art.wall_pattern(stairs, 2.5))
  titled(sheet, "One for each player, on thick card of a second color. Cut on the red lines.")
}

// The wardrobes stand in two rows of three, where the last place has a word from the organizers.
pub fn wardrobes(seed: Int, lineup: Lineup) -> Sheet {
  Lineup { round, entrants } = lineup
  outlines = entrants.map(entrant => entrant.attempt.wardrobe.outline())
  poses = List.filled_by(entrants.size, i => {
    bounds = outlines[i].bounds()
    Pose { at: standing_place(i) - point(bounds.center().x, bounds.high.y), angle: 0.0 }
  })

  cuts = List.filled_by(entrants.size, i => outlines[i].placed(poses[i]))
  var sheet = Sheet(Name { seed, subject: "wardrobes", round }, cuts)
  for i, entrant in entrants {
    decoration =
      wardrobe_art.decorate(entrant.attempt.wardrobe, entrant.letter, entrant.firm, round)
    sheet.draw(:black, decoration.lines.placed(poses[i]))
    sheet.draw(if i % 2 == 0 { :orange } else { :blue }, decoration.color.placed(poses[i]))
    sheet.draw(
      :black,
      caption("{entrant.letter}: {entrant.firm}", standing_place(i) + point(0.0, 4.0), 2.8),
    )
  }

  for i, line in ["Five firms.", "One staircase.", "They all say", "they measured."] {
    sheet.draw(
      :blue,
      lettering.text(line, standing_place(5) + point(0.0, F64(i) * 8.0 - 58.0), 4.0),
    )
  }

  titled(sheet, "One for the whole table, on thick card. Cut on the red lines.")
}

fn standing_place(index: Int) -> Point {
  point(41.0 + F64(index % 3) * 64.0, 148.0 + F64(index / 3) * 126.0)
}

// A loser's nose may reach the word "finish", so these have to ask for more than that.
const rule_lines: List<Text> = [
  "Shout go!",
  "Grab a wardrobe.",
  "Slide it flat, in at",
  "start and all the way",
  "out past finish.",
  "No lifting or bending.",
  "Stuck? Grab another.",
  "Only one goes up.",
]

// The rules go in the crook of the stairs.
fn rules(stairs: Stairs) -> Art {
  middle = crook(stairs)
  var art = Art {}
  for i, line in rule_lines {
    at = middle + point(0.0, (F64(i) - F64(rule_lines.size - 1) / 2.0) * 7.5)
    art.add(
      if i == 0 {
        lettering.text(line, at - point(0.0, 3.0), 6.0)
      } else {
        lettering.text(line, at, 3.0)
      }
    )
  }

  art
}

// The middle of the bare paper on the inside of the turn.
fn crook(stairs: Stairs) -> Point {
  away = stairs.post - stairs.room.near
  edge = if away.x > 0.0 { 199.0 } else { 11.0 }
  point((stairs.post.x + 9.0 * away.x.sign() + edge) / 2.0, stairs.post.y + 70.0 * away.y.sign())
}

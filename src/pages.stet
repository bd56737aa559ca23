// Lays out the sheets that the players get.
import ./art { Art }
import ./geometry { Point, point }
import ./lettering
import ./sheet { Sheet }
import ./stairs { Stairs }
import ./stairs_art

// Draws the heading that every sheet has, and a line of instructions at its foot.
pub fn titled(take sheet: Sheet, seed: Int, name: Str, footnote: Str) -> Sheet {
  sheet.draw(:black, lettering.text("It went up somehow", point(105.0, 15.0), 9.0))
  sheet.draw(:blue, lettering.text("No. {seed} - {name}", point(105.0, 25.5), 3.6))
  height = lettering.height_to_fit(footnote, 188.0, 2.6)
  sheet.draw(:black, lettering.text(footnote, point(105.0, 285.5), height))
  sheet
}

pub fn floor(seed: Int, stairs: Stairs) -> Sheet {
  var sheet = Sheet("It Went Up Somehow, no. {seed}: the stairs")
  sheet.draw(:black, stairs_art.wall_outlines(stairs))
  sheet.draw(:blue, stairs_art.wall_pattern(stairs, 4.0))
  sheet.draw(:blue, stairs_art.floor_pattern(stairs))
  sheet.draw(:orange, stairs_art.floor_signs(stairs))
  sheet.draw(:black, rules(stairs))
  titled(
    sheet,
    seed,
    "the stairs",
    "One for each player. Don't cut this one. Glue the walls on the hatching.",
  )
}

pub fn walls(seed: Int, stairs: Stairs) -> Sheet {
  var sheet = Sheet("It Went Up Somehow, no. {seed}: the walls", stairs.walls)
  sheet.draw(:black, stairs_art.wall_pattern(stairs, 2.5))
  titled(
    sheet,
    seed,
    "the walls",
    "One for each player, on thick card of a second color. Cut on the red lines.",
  )
}

const rule_lines: List<Text> = [
  "Shout go!",
  "Grab a wardrobe.",
  "Slide it flat from",
  "start to finish.",
  "No lifting or bending.",
  "Stuck? Grab another.",
  "Only one goes up.",
]

// The rules go in the crook of the stairs.
fn rules(stairs: Stairs) -> Art {
  middle = crook(stairs)
  var art = Art {}
  for i, line in rule_lines {
    at = middle + point(0.0, F64(i - 3) * 7.5)
    art.add(
      if i == 0 {
        lettering.text(line, at - point(0.0, 3.0), 6.0)
      } else {
        lettering.text(line, at, 3.0)
      }
    )
  }

  art
}

// The middle of the bare paper on the inside of the turn.
pub fn crook(stairs: Stairs) -> Point {
  away = stairs.post - stairs.room.near
  edge = if away.x > 0.0 { 199.0 } else { 11.0 }
  point((stairs.post.x + 9.0 * away.x.sign() + edge) / 2.0, stairs.post.y + 70.0 * away.y.sign())
}

// The score sheet of a match. It's given no race, so it can't give one away.
import ./art { Art }
import ./geometry { point }
import ./lettering
import ./pages
import ./race { Round }
import ./sheet { Name, Sheet }

const players = 5

// The table's place on the page. The names take the width that the scores leave.
const left = 11.0
const right = 199.0
const top = 38.0
const header_height = 16.0
const row_height = 28.0
const score_width = 18.0

const rule_lines: List<Text> = [
  "Whoever gets a wardrobe all the way out scores 1 point.",
  "Whoever won the last round counts to three before grabbing.",
  "Most points wins.",
  "A tie goes to whichever of the tied players scored last.",
]

pub fn sheet(seed: Int, rounds: Round) -> Sheet {
  var page = Sheet(Name { seed, subject: "scores" })
  labels = ["Player"] + List.filled_by(rounds, i => "{i + 1}") + ["Total"]
  xs = [left] + List.filled_by(rounds + 2, i => right - F64(rounds + 1 - i) * score_width)
  ys = [top] + List.filled_by(players + 1, i => top + header_height + F64(i) * row_height)
  page.draw(:black, grid(xs, ys))
  for i, label in labels {
    middle = point((xs[i] + xs[i + 1]) / 2.0, top + header_height / 2.0)
    height = if 1 <= i <= rounds { 6.0 } else { 3.2 }
    page.draw(:blue, lettering.text(label, middle, height))
  }

  page.draw(:orange, lettering.text("How to score", point(105.0, 214.0), 6.0))
  for i, line in rule_lines {
    page.draw(:black, lettering.text(line, point(105.0, 229.0 + F64(i) * 10.0), 3.2))
  }

  pages.titled(
    page,
    "One for the whole table. Don't cut this one. Each round has a numbered column.",
  )
}

fn grid(xs: [F64], ys: [F64]) -> Art {
  var art = Art {}
  for x in xs { art.line(point(x, ys[0]), point(x, ys[ys.size - 1])) }
  for y in ys { art.line(point(xs[0], y), point(xs[xs.size - 1], y)) }
  art
}

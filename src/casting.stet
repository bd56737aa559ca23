// Looks for one wardrobe to play the winner, or one of the losers, on given stairs. Nothing relies
// on it to be right, since race.stet checks what it finds.
import random { Rng }
import ./clearance { Field }
import ./dice
import ./geometry
import ./jam
import ./race { Attempt, goes_no_farther, is_plainly_smaller }
import ./route
import ./stairs { Stairs }
import ./wardrobe { Cornice, Height, Look, Style, Wardrobe, least_height, most_height }

// What a loser is there for.
pub type Role =
  | runt      // It's smaller than the winner.
  | beanpole  // It's about as slim as the winner, but too tall.
  | rival     // It's about as tall as the winner, but sticks out too far.

fn Role.suits(self, wardrobe: Wardrobe, winner: Wardrobe) -> Bool {
  match self {
    // A drawer at the foot can usually be hooked around the post.
    :runt => wardrobe.style.drawer_level == 0.0 and is_plainly_smaller(wardrobe, winner)
    // A winner's drawer is never far out, so it would stand out if most losers' were.
    :beanpole | :rival => (wardrobe.style.pull else 0.0) <= 10.0
  }
}

// The last role varies, so that the winner doesn't always have the same rank in size.
pub fn cast(edit rng: Rng) -> List<Role> {
  [Role.runt, :beanpole, :rival, dice.one_of(edit rng, [Role.runt, :runt, :beanpole, :rival])]
}

// What a wardrobe has to look like.
pub data Brief {
  cornice: Cornice,
  unlike: List<Look> = [],
  models: List<Style> = [],  // If there are any, it's a variation on one of them.
}

// How many wardrobes to try on one staircase for each part, and how many to sketch to find each.
const most_trials = 10
const most_sketches = 3000

pub const tallest_runt = least_height + 2

// A short wardrobe seldom jams unless it's this wide.
fn least_runt_width(stairs: Stairs) -> F64 { stairs.pinch() + 8.0 }

// Most winners this tall reverse, and starting any taller leaves hardly any that don't.
pub fn find_winner(edit rng: Rng, stairs: Stairs, field: Field, brief: Brief) -> Attempt? {
  // It has to take more room than a runt, so the slimmer it is, the taller it starts.
  runt_room = F64(least_height) * (least_runt_width(stairs) + 2.0)
  for trial in 0..most_trials {
    // Each trial is a little slimmer than the last, so the first to get through looks unlikely to.
    least_width = stairs.pinch() - 2.0 - F64(trial) * 0.8
    height = geometry.steps_to_cover(runt_room, least_width)
    wardrobe =
      sketch(edit rng, brief, height, height, each => is_about(each, least_width)) else continue
    if tallest_to_get_through(stairs, field, wardrobe) is some(tallest) { return tallest }
  }

  none
}

// Stretches a wardrobe for as long as it gets through, so that it's a tight fit.
fn tallest_to_get_through(stairs: Stairs, field: Field, shortest: Wardrobe) -> Attempt? {
  var tallest: Attempt? = none
  for height in shortest.height..=most_height by 4 {
    wardrobe = Wardrobe { ..shortest, height }
    found = route.way_through(stairs, field, wardrobe.outline()) else break
    tallest = Attempt { wardrobe, route: found }
  }

  tallest
}

pub fn find_loser(
  edit rng: Rng,
  stairs: Stairs,
  field: Field,
  brief: Brief,
  role: Role,
  winner: Wardrobe,
) -> Attempt? {
  // Each trial is a little wider than the last, so the first to jam is a near miss. But a runt has
  // no room to grow.
  (shortest, tallest, first_width, growth) = match role {
    :runt => (least_height, tallest_runt, least_runt_width(stairs), 0.0)
    :beanpole => (winner.height + 16, winner.height + 28, width(winner) - 3.0, 1.0)
    :rival => (winner.height - 10, winner.height + 10, stairs.pinch() + 2.0, 1.0)
  }

  for trial in 0..most_trials {
    wardrobe = sketch(
      edit rng,
      brief,
      min(shortest, most_height),
      min(tallest, most_height),
      each => is_about(each, first_width + F64(trial) * growth) and role.suits(each, winner),
    ) else continue
    outline = wardrobe.outline()
    if jam.always_jams(stairs, field, outline)
        and route.best_attempt(stairs, field, outline) is some(found)
        and goes_no_farther(stairs, field, outline, found) {
      return Attempt { wardrobe, route: found }
    }
  }

  none
}

// Three wardrobes have to fit across a page.
pub const most_width = 60.0

// A random wardrobe that suits, if one turns up.
fn sketch(
  edit rng: Rng,
  brief: Brief,
  shortest: Height,
  tallest: Height,
  suits: fn(Wardrobe) -> Bool,
) -> Wardrobe? {
  for _ in 0..most_sketches {
    style = if brief.models.is_empty() {
      Style.random(edit rng, brief.cornice)
    } else {
      dice.one_of(edit rng, brief.models).variation(edit rng, brief.cornice)
    }

    if brief.unlike.has(style.look()) { continue }
    wardrobe = Wardrobe { style, height: rng.between(shortest, tallest) }
    if width(wardrobe) <= most_width and suits(wardrobe) { return wardrobe }
  }

  none
}

fn width(wardrobe: Wardrobe) -> F64 { wardrobe.outline().bounds().extent().x }

fn is_about(wardrobe: Wardrobe, least_width: F64) -> Bool {
  0.0 <= width(wardrobe) - least_width <= 2.0
}

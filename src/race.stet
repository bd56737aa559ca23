// A fair race, and the search for one: it draws stairs and wardrobes at random until they fit the
// rules.
part rematch

import parallel
import random { Rng }
import ./clearance { Field }
import ./dice
import ./geometry { Polygon }
import ./jam
import ./route { Route }
import ./stairs { Stairs }
import ./wardrobe { Cornice, Height, Look, Style, Wardrobe, least_height, most_height }

// A wardrobe, and how it gets through or gets stuck.
pub data Attempt { wardrobe: Wardrobe, route: Route }

fn Attempt.reverses(self, stairs: Stairs) -> Bool { @route.reverses(stairs, @wardrobe.outline()) }

pub data Race { stairs: Stairs, winner: Attempt, losers: List<Attempt> }

// The next three are rules 1 to 4 of NOTES.md, as far as they're about the race. They don't call
// is_fair or its checks, so that weakening one of those breaks a proof.
pub spec fn Race.winner_goes_up(self) -> Bool {
  @winner.route.is_way_up(@stairs, @winner.wardrobe.outline())
}

pub spec fn Race.four_others_stick(self) -> Bool {
  @losers.size == 4 and every loser in @losers { sticks(@stairs, Field(@stairs.walls), loser) }
}

// Each area has 5 square mm to spare, so that it still holds once the sheet has rounded the lines.
pub spec fn Race.winner_is_not_smallest(self) -> Bool {
  big = @winner.wardrobe.outline()
  any loser in @losers {
    small = loser.wardrobe.outline()
    loser.wardrobe.height + 6 <= @winner.wardrobe.height
      and small.area() + 5.0 <= 0.95 * big.area()
      and small.bounds().area() + 5.0 <= 0.97 * big.bounds().area()
      and small.rubber_band().area() + 5.0 <= 0.97 * big.rubber_band().area()
  }
}

spec fn sticks(stairs: Stairs, field: Field, loser: Attempt) -> Bool {
  outline = loser.wardrobe.outline()
  jam.is_shut_in(stairs, field, outline)
    and jam.is_shut_in(stairs, field, outline.flipped())
    and loser.route.ends_wedged(stairs, outline)
    and jam.is_kept_below(stairs, field, outline, stairs.climb(loser.route.end().at) + 15.0)
}

// The winner gets through, the four others jam, and one of those is smaller than the winner. The
// answer has no directions for a winner that swaps ends outside the doorway, so that's refused.
pub fn Race.is_fair(self) -> Bool {
  claim if result {
    @winner_goes_up() and @four_others_stick() and @winner_is_not_smallest()
  }

  field = Field(@stairs.walls)
  @winner.route.gets_through(@stairs, @winner.wardrobe.outline())
    and (not @winner.route.swaps_ends(@stairs) or @winner.reverses(@stairs))
    and @losers.size == 4
    and @losers.any(loser => is_plainly_smaller(loser.wardrobe, @winner.wardrobe))
    and parallel.map(@losers, loser => loses(@stairs, field, loser)).all(it_loses => it_loses)
}

fn loses(stairs: Stairs, field: Field, loser: Attempt) -> Bool {
  claim if result { sticks(stairs, field, loser) }

  outline = loser.wardrobe.outline()
  loser.route.wedges(stairs, outline)
    and jam.always_jams(stairs, field, outline)
    and goes_no_farther(stairs, field, outline, loser.route)
}

// An attempt can end in a squeeze that's too tight for its search, and yet loose enough for a
// player. This rules that out, to within about a starburst.
fn goes_no_farther(stairs: Stairs, field: Field, outline: Polygon, attempt: Route) -> Bool {
  claim if result {
    jam.is_kept_below(stairs, field, outline, stairs.climb(attempt.end().at) + 15.0)
  }

  jam.never_passes(stairs, field, outline, stairs.climb(attempt.end().at) + 15.0)
}

// Smaller by enough to see, however a player sizes it up.
fn is_plainly_smaller(one: Wardrobe, other: Wardrobe) -> Bool {
  (small, big) = (one.outline(), other.outline())
  rounding = 5.0  // This is the most that the sheet's rounding can do to two areas.
  one.height <= other.height - 6
    and small.area() + rounding <= 0.95 * big.area()
    and small.bounds().area() + rounding <= 0.97 * big.bounds().area()
    and small.rubber_band().area() + rounding <= 0.97 * big.rubber_band().area()
}

pub fn Race.for_seed(seed: Int) -> Race {
  claim result.is_fair()
  claim result.winner_goes_up()
  claim result.four_others_stick()
  claim result.winner_is_not_smallest()
  claim result.has_no_twins()
  claim if result.winner.route.swaps_ends(result.stairs) {
    result.winner.route.reverses(result.stairs, result.winner.wardrobe.outline())
  }

  var rng = random.new(seed)
  loop {
    if propose(edit rng) is some(race) and race.is_fair() and race.is_new([]) { return race }
  }
}

// What a loser is there for.
type Role =
  | runt      // It's smaller than the winner.
  | beanpole  // It's about as slim as the winner, but too tall.
  | rival     // It's about as tall as the winner, but sticks out too far.

fn Role.suits(self, wardrobe: Wardrobe, winner: Wardrobe) -> Bool {
  match self {
    // A drawer at the foot can usually be hooked around the post.
    :runt => wardrobe.style.drawer_level == 0.0 and is_plainly_smaller(wardrobe, winner)
    // A winner's drawer is never far out, so it would stand out if most losers' were.
    :beanpole | :rival => (wardrobe.style.pull else 0.0) <= 10.0
  }
}

// The last role varies, so that the winner doesn't always have the same rank in size.
fn cast(edit rng: Rng) -> List<Role> {
  [Role.runt, :beanpole, :rival, dice.one_of(edit rng, [Role.runt, :runt, :beanpole, :rival])]
}

// What a wardrobe has to look like.
data Brief {
  cornice: Cornice,
  unlike: List<Look> = [],
  models: List<Style> = [],  // If there are any, it's a variation on one of them.
}

// This gives up on a staircase that has no race, or whose race is hard to find.
fn propose(edit rng: Rng) -> Race? {
  stairs = Stairs.random(edit rng)
  field = Field(stairs.walls)
  cornices = rng.sample(Cornice.all, 5)
  winner = try find_winner(edit rng, stairs, field, Brief { cornice: cornices[4] })
  roles = cast(edit rng)
  losers_seed = rng.next()
  losers = parallel.filled_by(roles.size, i => {
    var own_rng = random.stream(losers_seed, i)
    brief = Brief { cornice: cornices[i] }
    find_loser(edit own_rng, stairs, field, brief, roles[i], winner.wardrobe)
  })

  if losers.any(loser => loser is none) { return none }
  Race { stairs, winner, losers: losers.filter_map(loser => loser) }
}

// How many wardrobes to try on one staircase for each part, and how many to sketch to find each.
const most_trials = 10
const most_sketches = 3000

const tallest_runt = least_height + 2

// A short wardrobe seldom jams unless it's this wide.
fn least_runt_width(stairs: Stairs) -> F64 { stairs.pinch() + 8.0 }

// Most winners this tall reverse, and starting any taller leaves hardly any that don't.
fn find_winner(edit rng: Rng, stairs: Stairs, field: Field, brief: Brief) -> Attempt? {
  // It has to take more room than a runt, so the slimmer it is, the taller it starts.
  runt_room = F64(least_height) * (least_runt_width(stairs) + 2.0)
  for trial in 0..most_trials {
    // Each trial is a little slimmer than the last, so the first to get through looks unlikely to.
    least_width = stairs.pinch() - 2.0 - F64(trial) * 0.8
    height = geometry.steps_to_cover(runt_room, least_width)
    wardrobe =
      sketch(edit rng, brief, height, height, each => is_about(each, least_width)) else continue
    if tallest_to_get_through(stairs, field, wardrobe) is some(tallest) { return tallest }
  }

  none
}

// Stretches a wardrobe for as long as it gets through, so that it's a tight fit.
fn tallest_to_get_through(stairs: Stairs, field: Field, shortest: Wardrobe) -> Attempt? {
  var tallest: Attempt? = none
  for height in shortest.height..=most_height by 4 {
    wardrobe = Wardrobe { ..shortest, height }
    found = route.way_through(stairs, field, wardrobe.outline()) else break
    tallest = Attempt { wardrobe, route: found }
  }

  tallest
}

fn find_loser(
  edit rng: Rng,
  stairs: Stairs,
  field: Field,
  brief: Brief,
  role: Role,
  winner: Wardrobe,
) -> Attempt? {
  // Each trial is a little wider than the last, so the first to jam is a near miss. But a runt has
  // no room to grow.
  (shortest, tallest, first_width, growth) = match role {
    :runt => (least_height, tallest_runt, least_runt_width(stairs), 0.0)
    :beanpole => (winner.height + 16, winner.height + 28, width(winner) - 3.0, 1.0)
    :rival => (winner.height - 10, winner.height + 10, stairs.pinch() + 2.0, 1.0)
  }

  for trial in 0..most_trials {
    wardrobe = sketch(
      edit rng,
      brief,
      min(shortest, most_height),
      min(tallest, most_height),
      each => is_about(each, first_width + F64(trial) * growth) and role.suits(each, winner),
    ) else continue
    outline = wardrobe.outline()
    if jam.always_jams(stairs, field, outline)
        and route.best_attempt(stairs, field, outline) is some(found)
        and goes_no_farther(stairs, field, outline, found) {
      return Attempt { wardrobe, route: found }
    }
  }

  none
}

// Three wardrobes have to fit across a page.
pub const most_width = 60.0

// A random wardrobe that suits, if one turns up.
fn sketch(
  edit rng: Rng,
  brief: Brief,
  shortest: Height,
  tallest: Height,
  suits: fn(Wardrobe) -> Bool,
) -> Wardrobe? {
  for _ in 0..most_sketches {
    style = if brief.models.is_empty() {
      Style.random(edit rng, brief.cornice)
    } else {
      dice.one_of(edit rng, brief.models).variation(edit rng, brief.cornice)
    }

    if brief.unlike.has(style.look()) { continue }
    wardrobe = Wardrobe { style, height: rng.between(shortest, tallest) }
    if width(wardrobe) <= most_width and suits(wardrobe) { return wardrobe }
  }

  none
}

fn width(wardrobe: Wardrobe) -> F64 { wardrobe.outline().bounds().extent().x }

fn is_about(wardrobe: Wardrobe, least_width: F64) -> Bool {
  0.0 <= width(wardrobe) - least_width <= 2.0
}

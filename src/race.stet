// A race, and the checks that it has to pass before it's saved. search.stet finds one.
import parallel
import ./clearance { Field }
import ./geometry { Polygon }
import ./jam
import ./route { Route }
import ./stairs { Stairs }
import ./wardrobe { Look, Style, Wardrobe }

pub const most_rounds = 6
pub type Round = Int where 1 <= it <= most_rounds

// A wardrobe, and how it gets through or gets stuck.
pub data Attempt { wardrobe: Wardrobe, route: Route }

pub fn Attempt.reverses(self, stairs: Stairs) -> Bool {
  @route.reverses(stairs, @wardrobe.outline())
}

pub data Race { stairs: Stairs, winner: Attempt, losers: List<Attempt> }

// The next three are rules 1 to 4 of NOTES.md, as far as they're about the race. They don't call
// is_fair or its checks, so that weakening one of those breaks a proof.
pub spec fn Race.winner_goes_up(self) -> Bool {
  @winner.route.is_way_up(@stairs, @winner.wardrobe.outline())
}

pub spec fn Race.four_others_stick(self) -> Bool {
  @losers.size == 4 and every loser in @losers { sticks(@stairs, Field(@stairs.walls), loser) }
}

// Each area has 5 square mm to spare, so that it still holds once the sheet has rounded the lines.
pub spec fn Race.winner_is_not_smallest(self) -> Bool {
  big = @winner.wardrobe.outline()
  any loser in @losers {
    small = loser.wardrobe.outline()
    loser.wardrobe.height + 6 <= @winner.wardrobe.height
      and small.area() + 5.0 <= 0.95 * big.area()
      and small.bounds().area() + 5.0 <= 0.97 * big.bounds().area()
      and small.rubber_band().area() + 5.0 <= 0.97 * big.rubber_band().area()
  }
}

spec fn sticks(stairs: Stairs, field: Field, loser: Attempt) -> Bool {
  outline = loser.wardrobe.outline()
  jam.no_way_if_cut_small(stairs, field, outline)
    and jam.no_way_if_cut_small(stairs, field, outline.flipped())
    and loser.route.ends_wedged(stairs, outline)
    and jam.no_way_if_cut_on_line(stairs, field, outline, stairs.climb(loser.route.end().at) + 15.0)
}

// The winner gets through, the four others jam, and one of those is smaller than the winner. The
// answer has no directions for a winner that swaps ends outside the doorway, so that's refused.
pub fn Race.is_fair(self) -> Bool {
  claim if result {
    @winner_goes_up() and @four_others_stick() and @winner_is_not_smallest()
  }

  field = Field(@stairs.walls)
  @winner.route.gets_through(@stairs, @winner.wardrobe.outline())
    and (not @winner.route.swaps_ends(@stairs) or @winner.reverses(@stairs))
    and @losers.size == 4
    and @losers.any(loser => is_plainly_smaller(loser.wardrobe, @winner.wardrobe))
    and parallel.map(@losers, loser => loses(@stairs, field, loser)).all(it_loses => it_loses)
}

fn loses(stairs: Stairs, field: Field, loser: Attempt) -> Bool {
  claim if result { sticks(stairs, field, loser) }

  outline = loser.wardrobe.outline()
  loser.route.wedges(stairs, outline)
    and jam.always_jams(stairs, field, outline)
    and goes_no_farther(stairs, field, outline, loser.route)
}

// An attempt can end in a squeeze that's too tight for its search, and yet loose enough for a
// player. This rules that out, to within about a starburst.
pub fn goes_no_farther(stairs: Stairs, field: Field, outline: Polygon, attempt: Route) -> Bool {
  claim if result {
    jam.no_way_if_cut_on_line(stairs, field, outline, stairs.climb(attempt.end().at) + 15.0)
  }

  jam.jams_if_cut_on_line(stairs, field, outline, stairs.climb(attempt.end().at) + 15.0)
}

// Smaller by enough to see, however a player sizes it up.
pub fn is_plainly_smaller(one: Wardrobe, other: Wardrobe) -> Bool {
  (small, big) = (one.outline(), other.outline())
  rounding = 5.0  // This is the most that the sheet's rounding can do to two areas.
  one.height <= other.height - 6
    and small.area() + rounding <= 0.95 * big.area()
    and small.bounds().area() + rounding <= 0.97 * big.bounds().area()
    and small.rubber_band().area() + rounding <= 0.97 * big.rubber_band().area()
}

// The winner is number 0, and the losers follow.
spec fn Race.style(self, number: Int) -> Style {
  if 1 <= number <= @losers.size {
    @losers[number - 1].wardrobe.style
  } else {
    @winner.wardrobe.style
  }
}

// The next three are rule 9 of NOTES.md. They don't use Look, so that weakening it breaks a proof.
spec fn differ(one: Style, other: Style) -> Bool {
  one.cornice != other.cornice or one.front != other.front or one.feet != other.feet
}

pub spec fn Race.has_no_twins(self) -> Bool {
  every i in 0..=@losers.size {
    every j in 0..i { differ(@style(i), @style(j)) }
  }
}

pub spec fn Race.repeats_nothing_of(self, other: Race) -> Bool {
  every i in 0..=@losers.size {
    every j in 0..=other.losers.size { differ(@style(i), other.style(j)) }
  }
}

pub fn Race.looks_all_differ(self) -> Bool {
  claim if result { @has_no_twins() }

  looks = @looks()
  every i, look in looks { not looks[..i].has(look) }
}

// Whether none of its wardrobes has been in an earlier round.
pub fn Race.is_new(self, earlier: [Race]) -> Bool {
  claim if result {
    every race in earlier { @repeats_nothing_of(race) }
  }

  @looks().all(look => earlier.all(race => not race.looks().has(look)))
}

pub fn Race.looks(self) -> List<Look> {
  claim result.size == @losers.size + 1
  claim every i, look in result { look == @style(i).look() }

  ([@winner] + @losers).map(attempt => attempt.wardrobe.style.look())
}

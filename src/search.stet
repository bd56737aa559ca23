// Finds a seed's races. It draws stairs and wardrobes at random until they pass race.stet's checks.
import random { Rng }
import ./casting { Brief, cast, find_loser, find_winner, tallest_runt }
import ./clearance { Field }
import ./race { Attempt, Race, Round }
import ./stairs { Stairs }
import ./streams
import ./wardrobe { Cornice, Look, Style, Wardrobe }

// A seed's first rounds, in order.
pub fn rounds(seed: Int, count: Round) -> List<Race> {
  claim result.size == count and identical(result[0], usual_race(seed))
  claim every race in result { identical(race.stairs, usual_race(seed).stairs) }
  claim every race in result {
    race.is_fair()
      and race.winner_goes_up()
      and race.four_others_stick()
      and race.winner_is_not_smallest()
  }

  claim every i, race in result {
    race.has_no_twins() and every j in 0..i { race.repeats_nothing_of(result[j]) }
  }

  // Asking for one more round changes none of the others.
  claim if count > 1 {
    shorter = rounds(seed, count - 1)
    every i, race in shorter { identical(result[i], race) }
  }

  if count == 1 { return [usual_race(seed)] }
  earlier = rounds(seed, count - 1)
  var rng = streams.for_search(seed, count)
  earlier + [rematch(edit rng, earlier[0].stairs, earlier)]
}

// A seed's single race, which is also the first round of its matches.
pub fn usual_race(seed: Int) -> Race {
  claim result.is_fair()
  claim result.winner_goes_up()
  claim result.four_others_stick()
  claim result.winner_is_not_smallest()
  claim result.has_no_twins()
  claim if result.winner.route.swaps_ends(result.stairs) {
    result.winner.route.reverses(result.stairs, result.winner.wardrobe.outline())
  }

  var rng = streams.for_search(seed, 1)
  loop {
    if propose(edit rng) is some(race) and race.is_fair() and race.looks_all_differ() {
      return race
    }
  }
}

// This gives up on a staircase that has no race, or whose race is hard to find.
fn propose(edit rng: Rng) -> Race? {
  stairs = Stairs.random(edit rng)
  field = Field(stairs.walls)
  cornices = rng.sample(Cornice.all, 5)
  winner = try find_winner(edit rng, stairs, field, Brief { cornice: cornices[4] })
  roles = cast(edit rng)
  losers = streams.side_by_side(edit rng, roles.size, (edit own_rng, i) => {
    brief = Brief { cornice: cornices[i] }
    find_loser(edit own_rng, stairs, field, brief, roles[i], winner.wardrobe)
  })

  if losers.any(loser => loser is none) { return none }
  Race { stairs, winner, losers: losers.filter_map(loser => loser) }
}

// How many searches for winners can be choosy. Stairs that outlast them pass so few wardrobes that
// the search turns to the builds that are known to fit, and takes any way up.
const patience = 8

// A later round. By now the stairs are glued down, so it can't drop an awkward staircase as
// `propose` does. It keeps the wardrobes that it has found, and looks for the rest.
fn rematch(edit rng: Rng, stairs: Stairs, earlier: [Race]) -> Race {
  claim identical(result.stairs, stairs) and result.is_fair()
  claim result.looks_all_differ() and result.is_new(earlier)

  field = Field(stairs.walls)
  used = earlier.flat_map(race => race.looks())

  // Some stairs let about half of their winners keep going, and one of those is enough for a match.
  wants_reverse = earlier.any(race => not race.winner.reverses(stairs))
  var searches = 0
  loop {
    is_patient = searches < patience
    searches += 1
    models = if is_patient { [] } else { earlier.map(race => race.winner.wardrobe.style) }
    for winner in find_winners(edit rng, stairs, field, used, models) {
      if wants_reverse and is_patient and not winner.reverses(stairs) { continue }
      losers =
        find_losers(edit rng, stairs, field, used, runts_of(earlier), winner.wardrobe) else continue
      race = Race { stairs, winner, losers }
      if race.is_fair() and race.looks_all_differ() and race.is_new(earlier) { return race }
    }
  }
}

fn runts_of(races: [Race]) -> List<Style> {
  losers = races.flat_map(race => race.losers.map(loser => loser.wardrobe))
  losers.filter(loser => loser.height <= tallest_runt).map(runt => runt.style)
}

// How many wardrobes are looked for side by side. The races depend on it, so it mustn't follow the
// number of cores.
const searches_at_once = 4

fn find_winners(
  edit rng: Rng,
  stairs: Stairs,
  field: Field,
  used: List<Look>,
  models: List<Style>,
) -> List<Attempt> {
  cornices = rng.sample(Cornice.all, searches_at_once)
  found = streams.side_by_side(edit rng, cornices.size, (edit own_rng, i) => {
    find_winner(edit own_rng, stairs, field, Brief { cornice: cornices[i], unlike: used, models })
  })

  found.filter_map(winner => winner)
}

// How often to look for missing losers, before blaming the winner. A slight one leaves little room
// for a runt.
const most_passes = 3

fn find_losers(
  edit rng: Rng,
  stairs: Stairs,
  field: Field,
  used: List<Look>,
  runts: List<Style>,
  winner: Wardrobe,
) -> List<Attempt>? {
  var unfilled = cast(edit rng), losers = List<Attempt>()
  for pass in 0..most_passes {
    spare = Cornice.all.filter(cornice => {
      cornice != winner.style.cornice
        and losers.all(loser => loser.wardrobe.style.cornice != cornice)
    })

    cornices = rng.sample(spare, searches_at_once)
    roles = List.filled_by(cornices.size, i => unfilled[i % unfilled.size])
    found = streams.side_by_side(edit rng, cornices.size, (edit own_rng, i) => {
      // On some stairs few runts wedge, so one that's missing is modeled on those that have.
      models = if pass > 0 and roles[i] == :runt { runts } else { [] }
      brief = Brief { cornice: cornices[i], unlike: used, models }
      find_loser(edit own_rng, stairs, field, brief, roles[i], winner)
    })

    for i, role in roles {
      if found[i] is some(loser) and unfilled.find(role) is some(place) {
        _ = unfilled.remove(place)
        losers.push(loser)
      }
    }

    if unfilled.is_empty() { return losers }
  }

  none
}

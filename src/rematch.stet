// The rounds of a match. After the first, the stairs are glued down, so this search can't drop an
// awkward staircase as a single race's does. It keeps what it has found, and looks for the rest.
part of race

pub const most_rounds = 6
pub type Round = Int where 1 <= it <= most_rounds

// A seed's first rounds, in order.
pub fn rounds(seed: Int, count: Round) -> List<Race> {
  if count == 1 { return [Race.for_seed(seed)] }
  earlier = rounds(seed, count - 1)

  // The streams up to most_rounds deal the letters.
  var rng = random.stream(seed, most_rounds + count)
  earlier + [rematch(edit rng, earlier[0].stairs, earlier)]
}

fn Race.looks(self) -> List<Look> {
  ([@winner] + @losers).map(attempt => attempt.wardrobe.style.look())
}

// How many searches for winners can be choosy. Stairs that outlast them pass so few wardrobes that
// the search turns to the builds that are known to fit, and takes any way up.
const patience = 8

fn rematch(edit rng: Rng, stairs: Stairs, earlier: [Race]) -> Race {
  field = Field(stairs.walls)
  used = earlier.flat_map(race => race.looks())

  // Some stairs let about half of their winners keep going, and one of those is enough for a match.
  wants_reverse = earlier.any(race => not race.winner.reverses(stairs))
  var searches = 0
  loop {
    is_patient = searches < patience
    searches += 1
    models = if is_patient { [] } else { earlier.map(race => race.winner.wardrobe.style) }
    for winner in find_winners(edit rng, stairs, field, used, models) {
      if wants_reverse and is_patient and not winner.reverses(stairs) { continue }
      losers =
        find_losers(edit rng, stairs, field, used, runts_of(earlier), winner.wardrobe) else continue
      race = Race { stairs, winner, losers }
      if race.is_fair() { return race }
    }
  }
}

fn runts_of(races: [Race]) -> List<Style> {
  losers = races.flat_map(race => race.losers.map(loser => loser.wardrobe))
  losers.filter(loser => loser.height <= tallest_runt).map(runt => runt.style)
}

// How many wardrobes are looked for side by side. The races depend on it, so it mustn't follow the
// number of cores.
const searches_at_once = 4

fn find_winners(
  edit rng: Rng,
  stairs: Stairs,
  field: Field,
  used: List<Look>,
  models: List<Style>,
) -> List<Attempt> {
  cornices = rng.sample(Cornice.all, searches_at_once)
  searches_seed = rng.next()
  found = parallel.filled_by(cornices.size, i => {
    var own_rng = random.stream(searches_seed, i)
    find_winner(edit own_rng, stairs, field, Brief { cornice: cornices[i], unlike: used, models })
  })

  found.filter_map(winner => winner)
}

// How often to look for missing losers, before blaming the winner. A slight one leaves little room
// for a runt.
const most_passes = 3

fn find_losers(
  edit rng: Rng,
  stairs: Stairs,
  field: Field,
  used: List<Look>,
  runts: List<Style>,
  winner: Wardrobe,
) -> List<Attempt>? {
  var unfilled = cast(edit rng), losers = List<Attempt>()
  for pass in 0..most_passes {
    spare = Cornice.all.filter(cornice => {
      cornice != winner.style.cornice
        and losers.all(loser => loser.wardrobe.style.cornice != cornice)
    })

    cornices = rng.sample(spare, searches_at_once)
    roles = List.filled_by(cornices.size, i => unfilled[i % unfilled.size])
    searches_seed = rng.next()
    found = parallel.filled_by(cornices.size, i => {
      var own_rng = random.stream(searches_seed, i)

      // On some stairs few runts wedge, so one that's missing is modeled on those that have.
      models = if pass > 0 and roles[i] == :runt { runts } else { [] }
      brief = Brief { cornice: cornices[i], unlike: used, models }
      find_loser(edit own_rng, stairs, field, brief, roles[i], winner)
    })

    for i, role in roles {
      if found[i] is some(loser) and unfilled.find(role) is some(place) {
        _ = unfilled.remove(place)
        losers.push(loser)
      }
    }

    if unfilled.is_empty() { return losers }
  }

  none
}

import random
import ./lettering
import ./geometry { point }
import ./own_firms
import ./route { Route }
import ./stairs { Stairs }
import ./wardrobe { Height, Style, Wardrobe }

// Not a fair race, but each of its wardrobes has its own height.
fn mock_race() -> Race {
  var rng = random.new(0)
  style = Style.random(edit rng, :crown)
  attempts = [70, 71, 72, 73, 74].map(height => Attempt {
    wardrobe: Wardrobe { style, height },
    route: Route { poses: [] },
  })

  Race { stairs: Stairs.random(edit rng), winner: attempts[0], losers: copy attempts[1..] }
}

test "every wardrobe is entered once, with a firm of its own" (seed: u32) {
  entrants = for_race(seed, mock_race()).entrants
  expect entrants.map(entrant => Int(entrant.attempt.wardrobe.height)).sorted()
    == [70, 71, 72, 73, 74]
  expect Set.of(entrants.map(entrant => entrant.firm)).size == 5
}

test "the winner's letter gives nothing away" {
  race = mock_race()
  var wins = Map<Text, Int>()
  for seed in 0..500 {
    for entrant in for_race(seed, race).entrants {
      if entrant.is_winner { wins.increment(entrant.letter) }
    }
  }

  expect wins.size == 5 and wins.all((_, count) => 70 < count < 130)
}

test "every firm's name can be lettered" {
  for firm in firms {
    expect not lettering.text(firm, point(0.0, 0.0), 3.0).strokes.is_empty()
  }
}

test "round 1 is dealt as the single race is" (seed: u32) {
  single = for_race(seed, mock_race())
  expect for_race(seed, mock_race(), 1) == Lineup { ..single, round: 1 }
}

test "a winner's letter and firm are no clue to the next round's" {
  (race, round) = (mock_race(), each(2..=6))
  var same_letter = 0, same_firm = 0
  for seed in 0..500 {
    both = for_race(seed, race, round - 1).entrants + for_race(seed, race, round).entrants
    [last, next] = both.filter(it => it.is_winner) else panic("two rounds have two winners")
    if last.letter == next.letter { same_letter += 1 }
    if last.firm == next.firm { same_firm += 1 }
  }

  // Chance alone gives 100 and 36.
  expect 70 < same_letter < 130 and 18 < same_firm < 54
}

fn firms_of(seed: Int, names: [Text]) -> List<Text> {
  renamed(for_race(seed, mock_race()), own_firms.read(names)).entrants.map(entrant => entrant.firm)
}

test "the first letters get the player's names, and the rest keep their firms" {
  expect firms_of(11, ["Ada & Co.", "  Bob's   Vans "])
    == ["ADA & CO.", "BOB'S VANS"] + firms_of(11, [])[2..]
}

test "a built-in firm gives way to a name that reads the same" {
  expect firms_of(5, [])
    == ["Scuff & Scarper", "Van Winkle", "Shove & Hope", "Mind The Paint", "Left A Bit Ltd"]
  expect firms_of(5, ["van winkle"])
    == ["VAN WINKLE", "Heave & Ho", "Shove & Hope", "Mind The Paint", "Left A Bit Ltd"]

  // Its stand-in can't be one of the player's names either.
  expect firms_of(5, ["left a bit ltd", "heave & ho", "mind the paint"])[3..]
    == ["Lugg & Sons", "Pivot Bros."]
}

test "even if every name is a built-in one, all five differ and nothing else changes" (
  seed: u32,
  round: Round,
) {
  var rng = random.new(seed)
  names = rng.sample(firms, each(0..=5))
  dealt = for_race(seed, mock_race(), round)
  named = renamed(dealt, own_firms.read(names))
  expect named.round == round

  (usual, entrants) = (dealt.entrants, named.entrants)
  expect Set.of(entrants.map(entrant => entrant.firm.upper_ascii())).size == 5
  for i, entrant in entrants {
    expect Entrant { ..entrant, firm: usual[i].firm } == usual[i]
    if i < names.size {
      expect entrant.firm == names[i].upper_ascii()
    } else {
      expect firms.has(entrant.firm) and (entrant.firm == usual[i].firm) != names.has(usual[i].firm)
    }
  }
}

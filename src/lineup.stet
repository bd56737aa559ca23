// The wardrobes as the players meet them: shuffled, lettered and hired out to rival firms.
import ./own_firms { OwnFirms, read_alike }
import ./race { Attempt, Race, Round }
import ./streams

pub data Entrant { letter: Text, firm: Text, attempt: Attempt, is_winner: Bool }

// A race's entrants, in the order of their letters. They all carry the round's mark, if it has one.
pub data Lineup { round: Round?, entrants: List<Entrant> }

pub fn Lineup.losers(self) -> List<Entrant> { @entrants.filter(entrant => not entrant.is_winner) }

pub const firms: List<Text> = [
  "Heave & Ho",
  "Lugg & Sons",
  "Pivot Bros.",
  "To Me, To You",
  "Scuff & Scarper",
  "Grunt & Daughter",
  "Left A Bit Ltd",
  "Dent & Deny",
  "Mind The Paint",
  "Budge & Nudge",
  "Nearly There Co.",
  "Van Winkle",
  "Shove & Hope",
  "Two Bad Backs",
]

const letters: List<Text> = ["A", "B", "C", "D", "E"]

// A single race has no round, and is dealt as a match's first round is.
pub fn for_race(seed: Int, race: Race, round: Round? = none) -> Lineup {
  require race.losers.size == 4

  // One entrant is marked as the winner. It's the race's, and each of the others is one of its
  // losers.
  claim result.entrants.size == 5 and result.entrants.count(entrant => entrant.is_winner) == 1
  claim every entrant in result.entrants {
    if entrant.is_winner {
      identical(entrant.attempt, race.winner)
    } else {
      any loser in race.losers { identical(entrant.attempt, loser) }
    }
  }

  // No loser is left out, and no two entrants can be mistaken for each other.
  claim every loser in race.losers {
    any entrant in result.entrants { not entrant.is_winner and identical(entrant.attempt, loser) }
  }

  claim every i in 0..5 {
    every j in 0..i {
      result.entrants[i].letter != result.entrants[j].letter
        and not read_alike(result.entrants[i].firm, result.entrants[j].firm)
    }
  }

  claim result.entrants.map(entrant => entrant.letter) == ["A", "B", "C", "D", "E"]
  claim result.round == round

  var rng = streams.for_deal(seed, round else 1)
  hired = rng.sample(firms, 5)
  var order = [0, 1, 2, 3, 4]
  rng.shuffle(edit order)
  entrants = List.filled_by(5, i => {
    is_winner = order[i] == 4
    attempt = if is_winner { race.winner } else { race.losers[order[i]] }
    Entrant { letter: letters[i], firm: hired[i], attempt, is_winner }
  })

  Lineup { round, entrants }
}

// Gives the first wardrobes the player's own firms. It comes after the deal, so it can't disturb
// it.
pub fn renamed(usual: Lineup, own: OwnFirms) -> Lineup {
  proved require usual.entrants.size == 5
  proved require every i in 0..5 {
    every j in 0..i {
      not read_alike(usual.entrants[i].firm, usual.entrants[j].firm)
    }
  }

  // Only the firms change, and no two of them can be mistaken for each other.
  claim result.entrants.size == 5 and result.round == usual.round
  claim every i, entrant in result.entrants {
    identical(entrant, Entrant { ..usual.entrants[i], firm: entrant.firm })
  }

  claim every i in 0..5 {
    every j in 0..i {
      not read_alike(result.entrants[i].firm, result.entrants[j].firm)
    }
  }

  claim every i, name in own.names { result.entrants[i].firm == name }
  claim every i in own.names.size..5 {
    if any name in own.names { read_alike(name, usual.entrants[i].firm) } {
      firms.has(result.entrants[i].firm)
    } else {
      result.entrants[i].firm == usual.entrants[i].firm
    }
  }

  var entrants = List<Entrant>()
  for i, entrant in usual.entrants {
    firm = if i < own.names.size {
      own.names[i]
    } else if is_hired(entrant.firm, entrants) {
      firms.first_where(
        spare => not is_hired(spare, usual.entrants) and not is_hired(spare, entrants)
      ) else panic("two lineups can't use up the built-in firms")
    } else {
      entrant.firm
    }

    entrants.push(Entrant { ..entrant, firm })
  }

  Lineup { round: usual.round, entrants }
}

fn is_hired(firm: Str, entrants: [Entrant]) -> Bool {
  entrants.any(entrant => entrant.firm.upper_ascii() == firm.upper_ascii())
}

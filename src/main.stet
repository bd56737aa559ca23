// went-up [SEED] [--rounds N] [--firm NAME]... [--out FOLDER]
import cli
import io
import ./answer
import ./blame
import ./lineup
import ./own_firms { OwnFirms }
import ./pages
import ./race { Race, Round }
import ./scores
import ./search
import ./sheet { Sheet }

// Saves plotter sheets for a race to slide paper wardrobes around a stair turn.
data Options {
  seed: Seed?,               // a whole number that picks the race (default: a random one)
  rounds: Round?,            // save a match of N races on the same stairs
  firms: List<cli.AnyText>,  // name the firm of wardrobe A, then B, and so on to E
  out: cli.File,             // the folder to save the sheets in
}

Options is cli.Cli {
  seed as "SEED", rounds as "--rounds N", firms as "--firm NAME", out as "-o --out FOLDER"
}

type Seed = Int where it >= 0

// The search for a second round or more never starts without a word to whoever is waiting.
claim before sheets_for(_, rounds, _) { (rounds else 1) == 1 or io.print_error called }

// It can't reach a clock, a file or fresh randomness, so a seed always gives the same sheets.
fn sheets_for(seed: Seed, rounds: Round?, own: OwnFirms) -> List<Sheet> uses nothing {
  races = search.rounds(seed, rounds else 1)
  stairs = races[0].stairs
  var sheets: List<Sheet> = [pages.stairs(seed, stairs), pages.walls(seed, stairs)]
  count = rounds else return sheets + race_sheets(seed, races[0], none, own)
  for round in 1..=count {
    sheets.append(race_sheets(seed, races[round - 1], round, own))
  }

  sheets.push(scores.sheet(seed, count))
  sheets
}

fn race_sheets(seed: Seed, race: Race, round: Round?, own: OwnFirms) -> List<Sheet> {
  dealt = lineup.renamed(lineup.for_race(seed, race, round), own)
  blames = dealt.losers().map(loser => blame.for_loser(race.stairs, loser.attempt))
  [pages.wardrobes(seed, dealt), answer.sheet(seed, race.stairs, dealt, blames)]
}

// Returns the files' names.
fn save_sheets(seed: Seed, rounds: Round?, own: OwnFirms, folder: Path) -> List<Text> {
  io.make_folders(folder)
  if rounds is some(count) and count > 1 {
    io.print_error("Finding {count} rounds. This can take over a minute.")
  }

  var file_names = List<Text>()
  for sheet in sheets_for(seed, rounds, own) {
    file_name = sheet.name.file()
    io.save("{folder}/{file_name}", sheet.svg())
    file_names.push(file_name)
  }

  file_names
}

fn main() -> u8 {
  // A closed pipe ends the program, so nothing is printed until the whole set is saved.
  claim before Console.print(_) { save_sheets returned _ }

  options = cli.read<Options>("went-up") catch e { return cli.report(e) }
  own = own_firms.read(options.firms.map(firm => firm.text())) catch e {
    return cli.report(cli.invalid("went-up", e.message))
  }

  seed = options.seed else Random.below(1_000_000)
  saved = save_sheets(seed, options.rounds, own, options.out.path()) catch e {
    return io.report(1, "went-up: {e}")
  }

  for file_name in saved { Console.print(file_name) }
  0
}

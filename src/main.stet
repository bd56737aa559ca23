// went-up [SEED] [--out FOLDER]
import cli
import io
import ./answer
import ./lineup
import ./pages
import ./race { Race }
import ./sheet { Sheet }

// Saves plotter sheets for a race to slide paper wardrobes around a stair turn.
data Options {
  seed: Seed?,    // a whole number that picks the race (default: a random one)
  out: cli.File,  // the folder to save the sheets in
}

Options is cli.Cli { seed as "SEED", out as "-o --out FOLDER" }

type Seed = Int where it >= 0

// It can't reach a clock, a file or fresh randomness, so a seed always gives the same sheets.
fn sheets_for(seed: Seed) -> List<(Text, Sheet)> uses nothing {
  race = Race.for_seed(seed)
  entrants = lineup.for_race(seed, race)
  [
    ("stairs", pages.floor(seed, race.stairs)),
    ("walls", pages.walls(seed, race.stairs)),
    ("wardrobes", pages.wardrobes(seed, entrants)),
    ("answer", answer.sheet(seed, race.stairs, entrants)),
  ]
}

// Returns the files' names.
fn save_sheets(seed: Seed, folder: Path) -> List<Text> {
  io.make_folders(folder)
  var file_names = List<Text>()
  for (name, sheet) in sheets_for(seed) {
    file_name = "{seed}-{name}.svg"
    io.save("{folder}/{file_name}", sheet.svg())
    file_names.push(file_name)
  }

  file_names
}

fn main() -> u8 {
  // A closed pipe ends the program, so nothing is printed until the whole set is saved.
  claim before Console.print(_) { save_sheets returned _ }

  options = cli.read<Options>("went-up") catch e { return cli.report(e) }
  seed = options.seed else Random.below(1_000_000)
  saved = save_sheets(seed, options.out.path()) catch e { return io.report(1, "went-up: {e}") }
  for file_name in saved { Console.print(file_name) }
  0
}

// went-up [SEED] [--out FOLDER]
import cli
import io
import random
import ./pages
import ./stairs { Stairs }

// Saves plotter sheets for a race to slide paper wardrobes around a stair turn.
data Options {
  seed: Seed?,    // a whole number that picks the race (default: a random one)
  out: cli.File,  // the folder to save the sheets in
}

Options is cli.Cli { seed as "SEED", out as "-o --out FOLDER" }

type Seed = Int where it >= 0

fn save_sheets(seed: Seed, folder: Path) {
  var rng = random.new(seed)
  stairs = Stairs.random(edit rng)
  io.make_folders(folder)
  for (name, sheet) in [
    ("stairs", pages.floor(seed, stairs)),
    ("walls", pages.walls(seed, stairs)),
  ] {
    file_name = "{seed}-{name}.svg"
    io.save("{folder}/{file_name}", sheet.svg())
    Console.print(file_name)
  }
}

fn main() -> u8 {
  options = cli.read<Options>("went-up") catch e { return cli.report(e) }
  seed = options.seed else Random.below(1_000_000)
  save_sheets(seed, options.out.path()) catch e { return io.report(1, "went-up: {e}") }
  0
}

// chalk-animals SEED [--out FOLDER]
import cli
import io
import ./herd
import ./sheet

// Invents a herd of chalk animals, and saves an animation sheet for each.
data Options {
  seed: Int,       // any whole number; the same one gives the same herd
  out: cli.File?,  // save the pictures here (default: herd)
}

Options is cli.Cli { seed as "SEED", out as "-o --out FOLDER" }

fn save_pictures(seed: Int, folder: Path) {
  io.make_folders(folder)
  for animal in herd.invent(seed) {
    io.save("{folder}/{animal.design.species.name}.ppm", sheet.draw(animal).ppm())
  }
}

fn main() -> u8 {
  options = cli.read<Options>("chalk-animals") catch e { return cli.report(e) }
  save_pictures(options.seed, options.out?.path() else "herd") catch e {
    return io.report(1, "chalk-animals: {e}")
  }

  0
}

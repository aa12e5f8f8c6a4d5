// chalk-animals SEED [--out FOLDER] [--width PIXELS]
import cli
import io
import ./herd
import ./model
import ./sheet

// Invents a herd of chalk animals, and saves a sheet for each and a picture of their migration.
data Options {
  seed: Int,                               // any whole number; the same one gives the same herd
  out: cli.File?,                          // save the pictures here (default: herd)
  width: model.Width = model.usual_width,  // draw the migration this wide
}

Options is cli.Cli {
  seed as "SEED", out as "-o --out FOLDER", width as "-w --width PIXELS"
}

fn save_pictures(seed: Int, folder: Path, width: model.Width) {
  io.make_folders(folder)
  animals = herd.invent(seed)
  for animal in animals {
    io.save("{folder}/{animal.design.species.name}.ppm", sheet.draw(animal).ppm())
  }

  io.save("{folder}/migration.ppm", model.draw(seed, animals, width).ppm())
}

fn main() -> u8 {
  options = cli.read<Options>("chalk-animals") catch e { return cli.report(e) }
  save_pictures(options.seed, options.out?.path() else "herd", options.width) catch e {
    return io.report(1, "chalk-animals: {e}")
  }

  0
}

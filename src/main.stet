// chalk-animals SEED [--out FOLDER] [--width PIXELS]
import cli
import io
import ./animal { Animal }
import ./herd
import ./model
import ./sheet

// Invents a herd of chalk animals, and saves a sheet for each and a picture of their migration.
data Options {
  seed: Int,                               // any whole number; the same one gives the same herd
  out: cli.File?,                          // save the pictures here (default: herd/SEED)
  width: model.Width = model.usual_width,  // draw the migration this wide
}

Options is cli.Cli {
  seed as "SEED", out as "-o --out FOLDER", width as "-w --width PIXELS"
}

// Prints a line for each picture once it's saved.
fn save_pictures(seed: Int, folder: Path, width: model.Width) {
  io.make_folders(folder)
  animals = herd.invent(seed)
  for animal in animals {
    name = "{animal.design.species.name}.ppm"
    io.save("{folder}/{name}", sheet.draw(animal).ppm())
    Console.print("{name.pad_end(17)}{arrival_line(animal)}")
  }

  io.save("{folder}/migration.ppm", model.draw(seed, animals, width).ppm())
  Console.print("{"migration.ppm".pad_end(17)}The whole migration, as an architect's model")
}

fn arrival_line(animal: Animal) -> Text {
  (design, ledger) = (animal.design, animal.arrival().ledger)
  chalk = "{ledger.left} of {ledger.start} pixels left after {ledger.footprints.size} footprints"
  "{design.label()}. Now {design.fate.passes_for}, with {chalk}"
}

fn main() -> u8 {
  options = cli.read<Options>("chalk-animals") catch e { return cli.report(e) }

  // Each seed has a folder of its own, so that two herds don't get mixed up.
  folder: Path = options.out?.path() else "herd/{options.seed}"
  save_pictures(options.seed, folder, options.width) catch e {
    return io.report(1, "chalk-animals: {e}")
  }

  0
}

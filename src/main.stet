// chalk-animals SEED [--animals LIST] [--background COLOUR] [--out FOLDER] [--width PIXELS]
// chalk-animals --choices
import cli
import io
import system
import ./animal { Animal }
import ./choice { Choice, Refusal }
import ./herd
import ./model
import ./palette { usual_background }
import ./picture { Color, Picture }
import ./sheet
import ./visibility { is_hard_to_see }

// Invents a herd of chalk animals, and saves a sheet for each and a picture of their migration.
data Options {
  seed: Int?,  // any whole number; the same one gives the same herd
  animals: Text?,  // choose one to seven, as in giraffe:duck:yellow,lion:41
  background: cli.AnyText?,  // draw the sheets on this, as in c8c4b8 (default: 33363d)
  out: cli.File?,  // save here (default: herd/SEED, or herd/SEED-chosen)
  width: model.Width = model.usual_width,  // draw the migration this wide
  choices: Bool,  // just list the species, endings and coats, which needs no SEED
}

Options is cli.Cli {
  seed as "SEED",
  animals as "-a --animals LIST",
  background as "-b --background COLOUR",
  out as "-o --out FOLDER",
  width as "-w --width PIXELS"
}

// A print can wait forever for its reader, or end the program if that has gone. So nothing is
// printed, on either stream, until there's nothing left to save.
claim before io.save(_, _, _) {
  not (could_end_on_closed_pipe() or Stdout.write_unbuffered called or has_used_stderr())
}

claim never uses files except [io.make_folders, io.save]

// Nor can a closed standard output keep a message from standard error.
claim before Log.line(_) { not could_end_on_closed_pipe() }
claim before Stderr.write(_) { not could_end_on_closed_pipe() }

spec fn could_end_on_closed_pipe() -> Bool {
  Console.print called or Console.line called or Stdout.write called
}

spec fn has_used_stderr() -> Bool { Log.line called or Log.record called or Stderr.write called }

fn sheet_name(animal: Animal) -> Text { "{animal.design.species.name}.ppm" }

// What there is to say of a picture that has been saved.
data Saved { name: Text, line: Text, needs_warning: Bool = false }

// Stops at the first picture that can't be saved, with those before it in `saved`.
fn save_pictures(
  seed: Int,
  chosen: Choice?,
  background: Color,
  folder: Path,
  width: model.Width,
  edit saved: List<Saved>,
) {
  // Every animal's own sheet is saved under its own name, and listed with its own line.
  claim if succeeds {
    every animal in herd.invent(seed, chosen) {
      any save(_, entry, picture, _) returned _ {
        entry.name == sheet_name(animal)
          and picture == sheet.draw(animal, background)
          and entry.line == arrival_line(animal)
      }
    }
  }

  // The background has no part in the model.
  claim if succeeds {
    any save(_, entry, picture, _) returned _ {
      entry.name == "migration.ppm"
        and picture == model.draw(seed, herd.invent(seed, chosen), width)
    }
  }

  // Even if a save fails, `saved` ends up with just the pictures that were saved.
  proved require saved.is_empty()
  claim every save(_, entry, _, _) returned _ { saved.has(entry) }
  claim every entry in saved { save(_, entry, _, _) returned _ }
  claim if succeeds { io.save never failed }

  // A picture needs a warning just if it's a sheet whose own pixels are hard to see.
  claim before save(_, entry, picture, _) {
    entry.needs_warning == (entry.name != "migration.ppm" and is_hard_to_see(picture, background))
  }

  io.make_folders(folder)
  animals = herd.invent(seed, chosen)
  for animal in animals {
    invariant every save(_, done, _, _) returned _ { saved.has(done) }
    invariant every done in saved { save(_, done, _, _) returned _ }

    picture = sheet.draw(animal, background)
    needs_warning = is_hard_to_see(picture, background)
    entry = Saved { name: sheet_name(animal), line: arrival_line(animal), needs_warning }
    save(folder, entry, picture, edit saved)
  }

  entry = Saved { name: "migration.ppm", line: "The whole migration, as an architect's model" }
  save(folder, entry, model.draw(seed, animals, width), edit saved)
}

// Adds the picture's entry once it's saved.
fn save(folder: Path, entry: Saved, picture: Picture, edit saved: List<Saved>) {
  claim before io.save(_, file, _) { file == picture.ppm() }
  claim saved == if succeeds { old saved + [entry] } else { old saved }
  claim if succeeds { io.save returned _ and io.save never failed }

  io.save("{folder}/{entry.name}", picture.ppm())
  saved.push(entry)
}

// Says how the saving went, and returns the exit code.
fn report(saved: [Saved], failure: io.Error?) -> u8 {
  claim before warn_of(name) {
    any entry in saved { entry.name == name and entry.needs_warning }
  }

  claim every entry in saved { not entry.needs_warning or warn_of(entry.name) called }
  claim if failure is not none { result == 1 and Log.line called }

  // Unlike Console.print, this returns if the reader has gone.
  var lost_listing: system.FsError? = none
  io.write_stdout(listing(saved)) catch e { lost_listing = e.reason }

  for entry in saved {
    if entry.needs_warning { warn_of(entry.name) }
  }

  if failure is some(e) { return io.report(1, "chalk-animals: {e}") }

  // These are the codes that Stet exits with when a print fails, as that of --choices can.
  match lost_listing {
    none => 0
    some(:closed) => 141
    some(_) => io.report(101, "The program couldn't write its standard output.")
  }
}

fn listing(saved: [Saved]) -> Text {
  saved.map(entry => "{entry.name.pad_end(17)}{entry.line}\n").join("")
}

fn warn_of(name: Str) {
  claim Stderr.write called

  advice = "Try another background or coat"
  io.print_error("chalk-animals: {name}: the animal is hard to see on this background. {advice}")
}

fn arrival_line(animal: Animal) -> Text {
  (design, ledger) = (animal.design, animal.arrival().ledger)
  chalk = "{ledger.left} of {ledger.start} pixels left after {ledger.footprints.size} footprints"
  "{design.label()}. Now {design.fate.passes_for}, with {chalk}"
}

fn background_from(given: cli.AnyText?) -> Color {
  text = given?.text() else return usual_background
  Color.parse(text) else fail Refusal {
    message: "\"{text}\" isn't a colour. Give six hexadecimal digits, as in c8c4b8",
  }
}

fn main() -> u8 {
  // A picture is warned of if, and only if, it was saved and needs a warning.
  claim before warn_of(name) {
    any save(_, entry, _, _) returned _ { entry.name == name and entry.needs_warning }
  }

  claim after save(_, entry, _, _) returned _ {
    not entry.needs_warning or warn_of(entry.name) called
  }

  // A save that fails is reported.
  claim io.save never failed or (result == 1 and Log.line called)

  options = cli.read<Options>("chalk-animals") catch e { return cli.report(e) }
  chosen = options.animals.map(list => Choice.parse(list)) catch refusal {
    return io.report(2, "chalk-animals: --animals: {system.unquoted_line(refusal.message)}")
  }

  background = background_from(options.background) catch refusal {
    return io.report(2, "chalk-animals: --background: {system.unquoted_line(refusal.message)}")
  }

  if options.choices {
    Console.print(choice.menu())
    return 0
  }

  seed = options.seed
    else return cli.report(cli.invalid("chalk-animals", "too few arguments for SEED: expected 1"))

  // Each seed has a folder of its own, so that two herds don't get mixed up.
  name = if chosen is none { "{seed}" } else { "{seed}-chosen" }
  folder: Path = options.out?.path() else "herd/{name}"
  var saved = List<Saved>()
  save_pictures(seed, chosen, background, folder, options.width, edit saved) catch e {
    return report(saved, failure: e)
  }

  report(saved, failure: none)
}

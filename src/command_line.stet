// Reads what the user asked for:
//
//   chalk-animals SEED [--animals LIST] [--background COLOUR] [--out FOLDER] [--width PIXELS]
//   chalk-animals --choices
import cli
import ./choice { Choice }
import ./model
import ./palette { usual_background }
import ./picture { Color }
import ./saving { Job }

pub const program_name: Literal = "chalk-animals"

// Invents a herd of chalk animals, and saves a sheet for each and a picture of their migration.
data Options {
  seed: Int?,  // any whole number; the same one gives the same herd
  animals: Text?,  // choose one to seven, as in giraffe:duck:yellow,lion:41
  background: cli.AnyText?,  // draw the sheets on this, as in c8c4b8 (default: 33363d)
  out: cli.File?,  // save here (default: herd/SEED, or herd/SEED-chosen)
  width: model.Width = model.usual_width,  // draw the migration this wide
  choices: Bool,  // just list the species, endings and coats, which needs no SEED
}

Options is cli.Cli {
  seed as "SEED",
  animals as "-a --animals LIST",
  background as "-b --background COLOUR",
  out as "-o --out FOLDER",
  width as "-w --width PIXELS"
}

pub type Command = list_choices | draw(Job)

// An option's value that's wrong in a way that std/cli doesn't know about.
pub data WrongValue { option: Text, message: Text }

// The list is checked before the colour, and both are checked even beside --choices.
pub fn read_command() -> Command {
  options = cli.read<Options>(program_name)
  chosen = options.animals.map(list => choice_from(list))
  background = options.background.map(given => color_from(given.text())) else usual_background
  if options.choices { return :list_choices }

  seed = options.seed else fail cli.invalid(program_name, "too few arguments for SEED: expected 1")
  folder = options.out?.path() else usual_folder(seed, chosen)
  :draw(Job { seed, chosen, background, width: options.width, folder })
}

fn choice_from(list: Str) -> Choice {
  Choice.parse(list) catch refusal {
    fail WrongValue { option: "--animals", message: refusal.message }
  }
}

fn color_from(text: Str) -> Color {
  Color.parse(text) else fail WrongValue {
    option: "--background",
    message: "\"{text}\" isn't a colour. Give six hexadecimal digits, as in c8c4b8",
  }
}

// Each seed has a folder of its own, so that two herds don't get mixed up.
fn usual_folder(seed: Int, chosen: Choice?) -> Path {
  name = if chosen is none { "{seed}" } else { "{seed}-chosen" }
  "herd/{name}"
}

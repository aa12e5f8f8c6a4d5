// Helpers for tests that run the real main on a simulated machine.
import server/scenarios { CommandResult, main_host, read_file_bytes, run_command }
import ./main

pub fn with_tool(scene: fn()) { scenarios.run(main.main, autostart: false, scene: scene) }

pub fn saved_file(path: Str) -> List<u8> {
  read_file_bytes(path) else panic("a listed picture is missing")
}

pub fn files_and_folders() -> List<Text> {
  var names = List<Text>()
  main_host().edit_disk(disk => { names = disk.files.keys() + disk.folders.keys() })
  names
}

// The line that each animal in seed 2's usual herd is listed with, and the model's.
pub const camel_line = "camel.ppm        Camel, levelled. Now a sheep, near enough, with 905 of 2741 pixels left after 54 footprints"
pub const horse_line = "horse.ppm        Horse, revised. Now a dachshund, broadly, with 863 of 2535 pixels left after 58 footprints"
pub const elephant_line = "elephant.ppm     Elephant, abridged. Now a serviceable pig, with 1008 of 2734 pixels left after 59 footprints"
pub const peacock_line = "peacock.ppm      Peacock, value-engineered. Now an ordinary hen, with 599 of 3031 pixels left after 128 footprints"
pub const lion_line = "lion.ppm         Lion, not to scale. Now a confident mouse, with 720 of 3052 pixels left after 106 footprints"
const model_line = "migration.ppm    The whole migration, as an architect's model"

pub fn listing_of(lines: [Str]) -> Text { lines.map(line => "{line}\n").join("") }

// The run succeeds, and prints just these sheets' lines and then the model's.
pub fn check_listing(arguments: Str, sheet_lines: [Str]) {
  stdout = listing_of(sheet_lines) + listing_of([model_line])
  with_tool(() => { expect run_command(arguments) == CommandResult { stdout } })
}

pub fn warnings_of(names: [Text]) -> Text {
  advice = "the animal is hard to see on this background. Try another background or coat"
  names.map(name => "chalk-animals: {name}: {advice}\n").join("")
}

// These tests run the real main on a simulated machine.
import server/scenarios { CommandResult, read_file_bytes, run_command }

fn with_tool(scene: fn()) {
  scenarios.run(main, autostart: false, files: [("taken", "")], scene)
}

test "it saves and lists a sheet for each animal, and then the migration" with scenarios {
  with_tool(() => {
    listing = """
      camel.ppm        Camel, levelled. Now a sheep, near enough, with 905 of 2741 pixels left after 54 footprints
      horse.ppm        Horse, revised. Now a dachshund, broadly, with 863 of 2535 pixels left after 58 footprints
      elephant.ppm     Elephant, abridged. Now a serviceable pig, with 1008 of 2734 pixels left after 59 footprints
      peacock.ppm      Peacock, value-engineered. Now an ordinary hen, with 599 of 3031 pixels left after 128 footprints
      lion.ppm         Lion, not to scale. Now a confident mouse, with 720 of 3052 pixels left after 106 footprints
      migration.ppm    The whole migration, as an architect's model
      """

    expect run_command("2 --out zoo --width 60") == CommandResult { stdout: "{listing}\n" }
    expect read_file_bytes("zoo/horse.ppm") is some(file)
      and file.starts_with("P6\n2048 576\n255\n")
    expect read_file_bytes("zoo/migration.ppm") is some(file)
      and file.starts_with("P6\n60 40\n255\n")
  })
}

test "a folder that can't be made is reported" with scenarios {
  with_tool(() => {
    result = run_command("1 --out taken")
    expect result.exit_code == 1 and result.stderr.starts_with("chalk-animals: \"taken\"")
  })
}

test "a seed has to be given, and has to be a whole number" with scenarios {
  with_tool(() => {
    result = run_command(each("", "rain", "1.5", "9223372036854775808"))
    expect result.exit_code == 2 and result.stderr.contains("SEED")
  })
}

test "a width that's out of range is refused" with scenarios {
  with_tool(() => {
    result = run_command("1 --width {each(59, 6001, -5)}")
    expect result.exit_code == 2 and result.stderr.contains("--width")
  })
}

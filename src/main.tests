// These tests run the real main on a simulated machine.
import server/scenarios { CommandResult, read_file_bytes, run_command }

fn with_tool(scene: fn()) {
  scenarios.run(main, autostart: false, files: [("taken", "")], scene)
}

test "it saves the sheets and the migration" with scenarios {
  with_tool(() => {
    expect run_command("1 --out zoo --width 60") == CommandResult {}
    expect read_file_bytes("zoo/horse.ppm") is some(file)
      and file.starts_with("P6\n2048 576\n255\n")
    expect read_file_bytes("zoo/migration.ppm") is some(file)
      and file.starts_with("P6\n60 40\n255\n")
  })
}

test "a folder that can't be made is reported" with scenarios {
  with_tool(() => {
    result = run_command("1 --out taken")
    expect result.exit_code == 1 and result.stderr.starts_with("chalk-animals: \"taken\"")
  })
}

test "a seed has to be given, and has to be a whole number" with scenarios {
  with_tool(() => {
    result = run_command(each("", "rain", "1.5", "9223372036854775808"))
    expect result.exit_code == 2 and result.stderr.contains("SEED")
  })
}

test "a width that's out of range is refused" with scenarios {
  with_tool(() => {
    result = run_command("1 --width {each(59, 6001, -5)}")
    expect result.exit_code == 2 and result.stderr.contains("--width")
  })
}

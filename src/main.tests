// Whole runs in which something goes wrong: a save fails, or nobody reads the listing.
import server/scenarios { CommandResult, read_file_bytes, run_command, start_command, write_file }
import ./tool {
  camel_line, elephant_line, horse_line, lion_line, listing_of, peacock_line, saved_file,
  warnings_of, with_tool,
}

// Puts a folder where this picture would be saved in zoo/.
fn block(name: Str) { write_file("zoo/{name}/kept.txt", "in the way\n") }

// Runs a command whose listing nobody reads.
fn run_unread(arguments: Str) -> CommandResult {
  tool = start_command(arguments)
  tool.close_output()
  exit_code = tool.wait_for_exit(60s) else panic("it doesn't wait for a reader that has gone")
  CommandResult { exit_code, stderr: tool.stderr() }
}

// Blocks one picture, and checks all that the run then prints.
fn check_failed_save(options: Str, blocked: Str, listed: [Str], warned: [Text] = []) {
  with_tool(() => {
    block(blocked)
    expect run_command("2 --width 60 --out zoo {options}") == CommandResult {
      exit_code: 1,
      stdout: listing_of(listed),
      stderr: warnings_of(warned) + "chalk-animals: \"zoo/{blocked}\": it's a folder\n",
    }
  })
}

test "a folder that can't be made is reported" with scenarios {
  with_tool(() => {
    write_file("taken", "a file\n")
    result = run_command("{each("1", "2 -w 60 -a horse")} --out taken")
    expect result.exit_code == 1 and result.stdout == ""
    expect result.stderr.starts_with("chalk-animals: \"taken\"")
  })
}

test "a failed save is reported, and just the pictures before it are listed" with scenarios {
  whole_herd = [camel_line, horse_line, elephant_line, peacock_line, lion_line]
  check_failed_save("", "horse.ppm", [camel_line])
  check_failed_save("", "migration.ppm", whole_herd)
  check_failed_save("-a horse,lion,stag", "lion.ppm", [horse_line])
}

test "when a save fails, the sheets before it are still warned of" with scenarios {
  check_failed_save("-a camel,lion -b ffffff", "lion.ppm", [camel_line], warned: ["camel.ppm"])
  check_failed_save("-a camel -b ffffff", "migration.ppm", [camel_line], warned: ["camel.ppm"])
  check_failed_save(
    "-a lion,camel,horse -b ffa04a",
    "migration.ppm",
    [lion_line, camel_line, horse_line],
    warned: ["lion.ppm", "horse.ppm"],
  )
}

test "a sheet that wasn't saved isn't warned of" with scenarios {
  check_failed_save("-a horse,camel -b ffffff", "camel.ppm", [horse_line])
  check_failed_save("-a lion,camel -b ffffff", "lion.ppm", [])
}

test "a failed save is reported, though nobody reads the listing" with scenarios {
  with_tool(() => {
    name = each("horse.ppm", "lion.ppm", "migration.ppm")
    block(name)
    result = run_unread("2 -w 60 -a horse,lion -o zoo")
    expect result.stderr.contains(name) and result.exit_code == 1
  })
}

test "every picture is saved, though nobody reads the listing" with scenarios {
  with_tool(() => {
    expect run_command("2 -w 60 -a horse,lion -o read").exit_code == 0
    expect run_unread("2 -w 60 -a horse,lion -o unread") == CommandResult { exit_code: 141 }
    for name in ["horse", "lion", "migration"] {
      expect read_file_bytes("unread/{name}.ppm") == saved_file("read/{name}.ppm")
    }
  })
}

test "a warning is given, though nobody reads the listing" with scenarios {
  with_tool(() => {
    expect run_unread("2 -w 60 -a lion,camel -b ffffff")
      == CommandResult { exit_code: 141, stderr: warnings_of(["camel.ppm"]) }
  })
}

// What the real main accepts and refuses.
import server/scenarios { CommandResult, run_command }
import ./tool { check_listing, files_and_folders, saved_file, with_tool }

// Checks that nothing is listed or saved, not even a folder, and returns the message.
fn refusal_of(arguments: Str) -> Text {
  before = files_and_folders()
  result = run_command(arguments)
  expect result.exit_code == 2 and result.stdout == ""
  expect files_and_folders() == before
  result.stderr
}

test "a seed has to be given, and has to be a whole number" with scenarios {
  with_tool(() => {
    expect refusal_of(each("", "rain", "1.5", "9223372036854775808")).contains("SEED")
  })
}

test "a list needs SEED, even if every entry has a seed of its own" with scenarios {
  with_tool(() => {
    expect refusal_of("{each("--animals", "-a")} lion:41").contains("SEED")
  })
}

test "a width that's out of range is refused" with scenarios {
  with_tool(() => {
    message = refusal_of("{each(1, 2)} --width {each(59, 6001, -5)}")
    expect message.contains("--width") and message.contains("6000")
  })
}

test "a wrong list is refused, with nothing listed or saved, not even a folder" with scenarios {
  with_tool(() => {
    (list, word) = each(
      ("horse:duck", "dachshund"),
      ("horse:violet,lion:violet", "violet"),
      ("horse,lion,horse:13", "horse"),
      ("elephant,giraffe,horse,lion,crocodile,stegosaurus,camel,stag", "seven"),
      ("", "empty"),
    )
    others = each("", "--out zoo", "--choices")
    expect refusal_of("2 --width 60 --animals '{list}' {others}").contains(word)
  })
}

test "a wrong colour is refused, with nothing listed or saved, not even a folder" with scenarios {
  with_tool(() => {
    given = each("concrete", "#789", "0xc8c4", "c8c4b880", "##c8c4b8", "-c8c4b8", "")
    others = each("2 --width 60", "2 --width 60 -a horse", "2 -b c8c4b8", "--choices")
    message = refusal_of("{others} --background '{given}'")
    expect message.contains("\"{given}\"") and message.contains("six hexadecimal digits")
  })
}

test "if the list and the colour are both wrong, only the list is reported" with scenarios {
  with_tool(() => {
    message = refusal_of("2 -b concrete -a horse:zebra")
    expect message.contains("zebra") and not message.contains("concrete")
  })
}

test "of two lists, only the last is read" with scenarios {
  check_listing("2 -w 60 -a zebra --animals stag:+007", [
    "stag.ppm         Stag, reduced. Now an adequate rabbit, with 806 of 1956 pixels left after 43 footprints",
  ])
}

test "asking for the usual background changes nothing" with scenarios {
  with_tool(() => {
    command = "13 --width 60 -a giraffe:violet:duck"
    usual = run_command("{command} -o usual")
    expect usual.exit_code == 0 and run_command("{command} -o named -b 33363d") == usual
    expect saved_file("named/giraffe.ppm") == saved_file("usual/giraffe.ppm")
  })
}

test "--choices lists the species, endings and coats, with or without a seed" with scenarios {
  with_tool(() => {
    menu = """
      elephant: pig
      giraffe: duck, goat
      horse: dachshund, goose
      lion: cat, mouse
      crocodile: hedgehog, newt
      stegosaurus: tortoise
      camel: sheep
      stag: rabbit
      peacock: chick, hen
      unicorn: donkey, rhinoceros
      coats: pink, red, orange, yellow, green, mint, blue, violet
      """

    before = files_and_folders()
    expect run_command(each("--choices", "2 --choices")) == CommandResult { stdout: "{menu}\n" }
    expect files_and_folders() == before
  })
}

test "a good colour doesn't get in the way of --choices" with scenarios {
  with_tool(() => {
    expect run_command("--choices -b c8c4b8") == run_command("--choices")
  })
}

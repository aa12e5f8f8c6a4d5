// These tests run the real main on a simulated machine.
import codec
import server/scenarios { CommandResult, main_host, read_file_bytes, run_command, start_command }
import ./choice { Choice }
import ./herd
import ./model
import ./palette { usual_background }
import ./picture { Color, hex }
import ./reader { chalk_in, from_ppm }
import ./sheet
import ./sprite { Mark, Stick }

fn with_tool(scene: fn()) {
  scenarios.run(main, autostart: false, files: [("taken", "")], scene)
}

test "it saves and lists a sheet for each animal, and then the migration" with scenarios {
  with_tool(() => {
    listing = """
      camel.ppm        Camel, levelled. Now a sheep, near enough, with 905 of 2741 pixels left after 54 footprints
      horse.ppm        Horse, revised. Now a dachshund, broadly, with 863 of 2535 pixels left after 58 footprints
      elephant.ppm     Elephant, abridged. Now a serviceable pig, with 1008 of 2734 pixels left after 59 footprints
      peacock.ppm      Peacock, value-engineered. Now an ordinary hen, with 599 of 3031 pixels left after 128 footprints
      lion.ppm         Lion, not to scale. Now a confident mouse, with 720 of 3052 pixels left after 106 footprints
      migration.ppm    The whole migration, as an architect's model
      """

    expect run_command("2 --out zoo --width 60") == CommandResult { stdout: "{listing}\n" }
    expect read_file_bytes("zoo/horse.ppm") is some(file)
      and file.starts_with("P6\n2048 576\n255\n")
    expect read_file_bytes("zoo/migration.ppm") is some(file)
      and file.starts_with("P6\n60 40\n255\n")
  })
}

test "a seed may be negative" with scenarios {
  with_tool(() => {
    listing = """
      giraffe.ppm      Giraffe, amended. Now a plausible goat, with 590 of 1338 pixels left after 22 footprints
      horse.ppm        Horse, revised. Now a dachshund, broadly, with 785 of 2177 pixels left after 48 footprints
      crocodile.ppm    Crocodile, simplified. Now a newt, technically, with 397 of 1364 pixels left after 46 footprints
      stegosaurus.ppm  Stegosaurus, modernised. Now a competent tortoise, with 817 of 2403 pixels left after 61 footprints
      elephant.ppm     Elephant, abridged. Now a serviceable pig, with 1121 of 2959 pixels left after 63 footprints
      camel.ppm        Camel, levelled. Now a sheep, near enough, with 880 of 2614 pixels left after 51 footprints
      stag.ppm         Stag, reduced. Now an adequate rabbit, with 761 of 1855 pixels left after 41 footprints
      migration.ppm    The whole migration, as an architect's model
      """

    expect run_command("-7 --width 60") == CommandResult { stdout: "{listing}\n" }
  })
}

fn saved(path: Str) -> List<u8> {
  read_file_bytes(path) else panic("a listed picture is missing")
}

test "each saved sheet has the pixels that its line says it has" with scenarios {
  with_tool(() => {
    lines = run_command("{each(1, -7)} --out zoo --width 60").stdout.lines().map(line => copy line)
    expect lines.size >= 6
    for line in lines[..lines.size - 1] {
      [name, title, ..] = line.words().list() else panic("a line names a file and a species")
      [left, start, _] =
        line.words().filter_map(word => word.to_int()) else panic("it has 3 numbers")
      expect name == "{title.lower_ascii().trim_suffix(",")}.ppm"

      page = from_ppm(saved("zoo/{name}"))
      for column in 0..12 {
        expect chalk_in(page, 0, column).size == start and chalk_in(page, 5, column).size == left
      }

      expect chalk_in(page, 5, 12, cells: 2).size == start - left
    }
  })
}

test "the saved pictures are of the seed's own herd, in a folder named after it" with scenarios {
  with_tool(() => {
    expect run_command("17 --width 150").exit_code == 0
    animals = herd.invent(17)
    expect saved("herd/17/migration.ppm") == model.draw(17, animals, 150).ppm()
    for animal in animals {
      expect saved("herd/17/{animal.design.species.name}.ppm")
        == sheet.draw(animal, hex(0x33363d)).ppm()
    }
  })
}

test "a second seed replaces the pictures of the same names, and removes none" with scenarios {
  with_tool(() => {
    expect run_command("2 --out zoo --width 60").exit_code == 0
    (camel, horse) = (saved("zoo/camel.ppm"), saved("zoo/horse.ppm"))

    // This herd has a horse, and no camel.
    expect run_command("1 --out zoo --width 60").exit_code == 0
    expect saved("zoo/camel.ppm") == camel and saved("zoo/horse.ppm") != horse
  })
}

test "a picture that can't be saved is reported, and isn't listed" with scenarios {
  (name, listed) = each(("horse.ppm", 1), ("migration.ppm", 5))
  scenarios.run(main, autostart: false, files: [("zoo/{name}/in-the-way", "")], () => {
    result = run_command("2 --out zoo --width 60")
    expect result.exit_code == 1 and result.stderr.contains(name)
    expect result.stdout.lines().size == listed and not result.stdout.contains(name)
  })
}

test "a folder that can't be made is reported" with scenarios {
  with_tool(() => {
    result = run_command("{each("1", "2 -w 60 -a horse")} --out taken")
    expect result.exit_code == 1 and result.stdout == ""
    expect result.stderr.starts_with("chalk-animals: \"taken\"")
  })
}

test "a seed has to be given, and has to be a whole number" with scenarios {
  with_tool(() => {
    result = run_command(each("", "rain", "1.5", "9223372036854775808"))
    expect result.exit_code == 2 and result.stderr.contains("SEED")
  })
}

test "a width that's out of range is refused" with scenarios {
  with_tool(() => {
    result = run_command("{each(1, 2)} --width {each(59, 6001, -5)}")
    expect result.exit_code == 2 and result.stdout == ""
    expect result.stderr.contains("--width") and result.stderr.contains("6000")
  })
}

fn files_and_folders() -> List<Text> {
  var names = List<Text>()
  main_host().edit_disk(disk => { names = disk.files.keys() + disk.folders.keys() })
  names
}

test "--choices lists the species, endings and coats, with or without a seed" with scenarios {
  with_tool(() => {
    menu = """
      elephant: pig
      giraffe: duck, goat
      horse: dachshund, goose
      lion: cat, mouse
      crocodile: hedgehog, newt
      stegosaurus: tortoise
      camel: sheep
      stag: rabbit
      peacock: chick, hen
      unicorn: donkey, rhinoceros
      coats: pink, red, orange, yellow, green, mint, blue, violet
      """

    before = files_and_folders()
    expect run_command(each("--choices", "2 --choices")) == CommandResult { stdout: "{menu}\n" }
    expect files_and_folders() == before
  })
}

test "a chosen herd is listed in the list's order" with scenarios {
  with_tool(() => {
    listing = """
      lion.ppm         Lion, not to scale. Now a confident mouse, with 720 of 3052 pixels left after 106 footprints
      horse.ppm        Horse, revised. Now a dachshund, broadly, with 863 of 2535 pixels left after 58 footprints
      migration.ppm    The whole migration, as an architect's model
      """

    list = "lion,horse"
    expect run_command("2 --width 60 --animals {list}") == CommandResult { stdout: "{listing}\n" }
  })
}

test "a herd may be one animal, with its ending and coat named" with scenarios {
  with_tool(() => {
    listing = """
      giraffe.ppm      Giraffe, lowered. Now a sort of duck, with 463 of 1310 pixels left after 28 footprints
      migration.ppm    The whole migration, as an architect's model
      """

    list = "giraffe:violet:duck"
    expect run_command("13 --width 60 -a {list}") == CommandResult { stdout: "{listing}\n" }
  })
}

test "a cat whose tassel leaves no print is listed like any other" with scenarios {
  with_tool(() => {
    listing = """
      lion.ppm         Lion, domestic scale. Now somebody's cat, with 878 of 2638 pixels left after 80 footprints
      migration.ppm    The whole migration, as an architect's model
      """

    expect run_command("1369 --width 60 -a lion:cat") == CommandResult { stdout: "{listing}\n" }
  })
}

test "a herd may be seven animals, from several seeds" with scenarios {
  with_tool(() => {
    listing = """
      giraffe.ppm      Giraffe, lowered. Now a sort of duck, with 463 of 1310 pixels left after 28 footprints
      horse.ppm        Horse, revised. Now a dachshund, broadly, with 863 of 2535 pixels left after 58 footprints
      lion.ppm         Lion, domestic scale. Now somebody's cat, with 904 of 2950 pixels left after 93 footprints
      peacock.ppm      Peacock, first phase. Now a chick, again, with 428 of 2955 pixels left after 133 footprints
      elephant.ppm     Elephant, abridged. Now a serviceable pig, with 1008 of 2734 pixels left after 59 footprints
      stag.ppm         Stag, reduced. Now an adequate rabbit, with 794 of 1900 pixels left after 41 footprints
      unicorn.ppm      Unicorn, to budget. Now a reliable donkey, with 1081 of 2101 pixels left after 30 footprints
      migration.ppm    The whole migration, as an architect's model
      """

    list =
      "giraffe:13:duck,horse:yellow,lion:41,peacock:1,elephant:pig,stag:pink:13,unicorn:donkey:1"
    expect run_command("2 --width 60 --animals {list}") == CommandResult { stdout: "{listing}\n" }
  })
}

test "the herd's seed and an entry's may be at the ends of their range" with scenarios {
  with_tool(() => {
    listing = """
      stegosaurus.ppm  Stegosaurus, modernised. Now a competent tortoise, with 883 of 2599 pixels left after 66 footprints
      crocodile.ppm    Crocodile, simplified. Now a newt, technically, with 467 of 1708 pixels left after 59 footprints
      migration.ppm    The whole migration, as an architect's model
      """

    expect run_command(
      "-9223372036854775808 -w 60 -a stegosaurus,crocodile:newt:9223372036854775807"
    ) == CommandResult { stdout: "{listing}\n" }
  })
}

test "of two lists, only the last is read" with scenarios {
  with_tool(() => {
    listing = """
      stag.ppm         Stag, reduced. Now an adequate rabbit, with 806 of 1956 pixels left after 43 footprints
      migration.ppm    The whole migration, as an architect's model
      """

    expect run_command("2 -w 60 -a zebra --animals stag:+007")
      == CommandResult { stdout: "{listing}\n" }
  })
}

test "only the chosen sheets and their model are saved, in a folder of their own" with scenarios {
  with_tool(() => {
    expect run_command("-2 --width 150 --animals lion,stag:5").exit_code == 0
    expect files_and_folders().filter(name => name.ends_with(".ppm")).sorted()
      == ["lion", "migration", "stag"].map(name => "herd/-2-chosen/{name}.ppm")

    animals = herd.invent(-2, Choice.parse("lion,stag:5"))
    expect saved("herd/-2-chosen/migration.ppm") == model.draw(-2, animals, 150).ppm()
  })
}

test "a second list replaces the first one's pictures of the same names, and removes none"
    with scenarios {
  with_tool(() => {
    names = ["horse", "lion", "migration"]
    expect run_command("2 -w 60 -a horse:goose,lion").exit_code == 0
    first = names.map(name => saved("herd/2-chosen/{name}.ppm"))
    expect run_command("2 -w 60 -a horse:41,stag").exit_code == 0
    second = names.map(name => saved("herd/2-chosen/{name}.ppm"))
    expect second[0] != first[0] and second[1] == first[1] and second[2] != first[2]
  })
}

test "a sheet is the same in any herd, whether its coat was named or all that was free"
    with scenarios {
  with_tool(() => {
    // Both of these are yellow, so the horse takes the next coat.
    expect run_command("6 -w 60 -o one -a lion:16,horse").exit_code == 0
    expect run_command("16 -w 60 -o other -a horse:6:green,stag,lion").exit_code == 0
    expect saved("one/lion.ppm") == saved("other/lion.ppm")
    expect saved("one/horse.ppm") == saved("other/horse.ppm")
  })
}

test "naming an ending leaves a sheet's top row as it was" with scenarios {
  with_tool(() => {
    expect run_command("2 -w 60 -o own -a horse").stdout.contains("dachshund")
    expect run_command("2 -w 60 -o named -a horse:goose").stdout.contains("goose")
    (own, named) = (from_ppm(saved("own/horse.ppm")), from_ppm(saved("named/horse.ppm")))
    expect chalk_in(own, 0, 0, cells: 16) == chalk_in(named, 0, 0, cells: 16)
    expect chalk_in(own, 5, 0) != chalk_in(named, 5, 0)
  })
}

test "a wrong list is refused, with nothing listed or saved, not even a folder" with scenarios {
  with_tool(() => {
    (list, word) = each(
      ("horse:duck", "dachshund"),
      ("horse:violet,lion:violet", "violet"),
      ("horse,lion,horse:13", "horse"),
      ("elephant,giraffe,horse,lion,crocodile,stegosaurus,camel,stag", "seven"),
      ("", "empty"),
    )
    before = files_and_folders()
    result = run_command("2 --width 60 --animals '{list}' {each("", "--out zoo", "--choices")}")
    expect result.exit_code == 2 and result.stdout == "" and result.stderr.contains(word)
    expect files_and_folders() == before
  })
}

test "a list needs SEED, even if every entry has a seed of its own" with scenarios {
  with_tool(() => {
    result = run_command("{each("--animals", "-a")} lion:41")
    expect result.exit_code == 2 and result.stdout == "" and result.stderr.contains("SEED")
  })
}

test "a background is on every sheet, and changes no line, name or model" with scenarios {
  with_tool(() => {
    (herd_wanted, option, code, folder) = each(
      ("2", "--background c8c4b8", 0xc8c4b8, "herd/2"),
      ("2 --animals lion,horse", "-b '#1B3A2A'", 0x1b3a2a, "herd/2-chosen"),
      ("2 -a horse", "-b 808080 --background c8c4b8", 0xc8c4b8, "herd/2-chosen"),
      ("2 -a horse", "-b concrete -b ffffff", 0xffffff, "herd/2-chosen"),
    )
    usual = run_command("{herd_wanted} --width 60")
    (names, migration) = (files_and_folders().sorted(), saved("{folder}/migration.ppm"))
    expect usual.exit_code == 0 and run_command("{herd_wanted} --width 60 {option}") == usual
    expect files_and_folders().sorted() == names and saved("{folder}/migration.ppm") == migration

    for line in usual.stdout.lines().filter(line => not line.starts_with("migration")) {
      [left, start, _] =
        line.words().filter_map(word => word.to_int()) else panic("it has 3 numbers")
      (page, background) = (from_ppm(saved("{folder}/{line.cut(' ').0}")), hex(u32(code)))
      expect chalk_in(page, 0, 0, background: background).size == start
      expect chalk_in(page, 5, 11, background: background).size == left
      expect chalk_in(page, 5, 12, cells: 2, background: background).size == start - left
      expect page.at(2047, 575) == background
    }
  })
}

test "asking for the usual background changes nothing" with scenarios {
  with_tool(() => {
    command = "13 --width 60 -a giraffe:violet:duck"
    usual = run_command("{command} -o usual")
    expect usual.exit_code == 0 and run_command("{command} -o named -b 33363d") == usual
    expect saved("named/giraffe.ppm") == saved("usual/giraffe.ppm")
  })
}

test "a wrong colour is refused, with nothing listed or saved, not even a folder" with scenarios {
  with_tool(() => {
    given = each("concrete", "#789", "0xc8c4", "c8c4b880", "##c8c4b8", "-c8c4b8", "")
    others = each("2 --width 60", "2 --width 60 -a horse", "2 -b c8c4b8", "--choices")
    before = files_and_folders()
    result = run_command("{others} --background '{given}'")
    expect result.exit_code == 2 and result.stdout == ""
    expect result.stderr.contains("\"{given}\"")
      and result.stderr.contains("six hexadecimal digits")
    expect files_and_folders() == before
  })
}

test "if the list and the colour are both wrong, only the list is reported" with scenarios {
  with_tool(() => {
    result = run_command("2 -b concrete -a horse:zebra")
    expect result.exit_code == 2 and result.stdout == ""
    expect result.stderr.contains("zebra") and not result.stderr.contains("concrete")
  })
}

test "a good colour doesn't get in the way of --choices" with scenarios {
  with_tool(() => {
    expect run_command("--choices -b c8c4b8") == run_command("--choices")
  })
}

// Runs a command whose listing nobody reads.
fn run_unread(arguments: Str) -> CommandResult {
  tool = start_command(arguments)
  tool.close_output()
  exit_code = tool.wait_for_exit(60s) else panic("it doesn't wait for a reader that has gone")
  CommandResult { exit_code, stderr: tool.stderr() }
}

test "every picture is saved, though nobody reads the listing" with scenarios {
  with_tool(() => {
    expect run_command("2 -w 60 -a horse,lion -o read").exit_code == 0
    expect run_unread("2 -w 60 -a horse,lion -o unread") == CommandResult { exit_code: 141 }
    for name in ["horse", "lion", "migration"] {
      expect read_file_bytes("unread/{name}.ppm") == saved("read/{name}.ppm")
    }
  })
}

test "a picture that can't be saved is reported, though nobody reads the listing" with scenarios {
  name = each("horse.ppm", "lion.ppm", "migration.ppm")
  scenarios.run(main, autostart: false, files: [("zoo/{name}/in-the-way", "")], () => {
    result = run_unread("2 -w 60 -a horse,lion -o zoo")
    expect result.stderr.contains(name) and result.exit_code == 1
  })
}

fn warnings_of(names: [Text]) -> Text {
  advice = "the animal is hard to see on this background. Try another background or coat"
  names.map(name => "chalk-animals: {name}: {advice}\n").join("")
}

test "a sheet whose animal is hard to see gets a warning, and the rest is as usual" with scenarios {
  with_tool(() => {
    (herd_wanted, background, warned) = each(
      ("-a camel", "ffffff", "camel.ppm"),
      ("", "ffffff", "camel.ppm"),
      ("", "c8c4b8", ""),
      ("-a camel", "6fe3cf", "camel.ppm"),
      ("-a camel", "e3e3e3", "camel.ppm"),
      ("-a camel", "e2e2e2", ""),
      ("-a lion,horse:yellow,camel", "f5dc70", "horse.ppm"),
    )
    usual = run_command("2 --width 60 {herd_wanted}")
    expect usual.exit_code == 0 and usual.stderr == ""
    expect run_command("2 --width 60 {herd_wanted} -b {background}")
      == CommandResult { ..usual, stderr: warnings_of(warned.words().map(name => copy name)) }
  })
}

test "when a save fails, just the sheets before it are listed and warned of" with scenarios {
  camel = "camel.ppm        Camel, levelled. Now a sheep, near enough, with 905 of 2741 pixels left after 54 footprints\n"
  horse = "horse.ppm        Horse, revised. Now a dachshund, broadly, with 863 of 2535 pixels left after 58 footprints\n"
  lion = "lion.ppm         Lion, not to scale. Now a confident mouse, with 720 of 3052 pixels left after 106 footprints\n"
  warning = warnings_of(["camel.ppm"])
  (options, blocked, stdout, warnings) = each(
    ("-a horse,lion,stag", "lion.ppm", copy horse, ""),
    ("-a camel,lion -b ffffff", "lion.ppm", copy camel, copy warning),
    ("-a camel -b ffffff", "migration.ppm", copy camel, copy warning),
    ("-a horse,camel -b ffffff", "camel.ppm", copy horse, ""),
    ("-a lion,camel -b ffffff", "lion.ppm", "", ""),
    (
      "-a lion,camel,horse -b ffa04a",
      "migration.ppm",
      lion + camel + horse,
      warnings_of(["lion.ppm", "horse.ppm"]),
    ),
  )
  scenarios.run(main, autostart: false, files: [("zoo/{blocked}/kept.txt", "in the way\n")], () => {
    stderr = "{warnings}chalk-animals: \"zoo/{blocked}\": it's a folder\n"
    expect run_command("2 --width 60 --out zoo {options}")
      == CommandResult { exit_code: 1, stdout, stderr }
  })
}

test "a warning is given, though nobody reads the listing" with scenarios {
  with_tool(() => {
    expect run_unread("2 -w 60 -a lion,camel -b ffffff")
      == CommandResult { exit_code: 141, stderr: warnings_of(["camel.ppm"]) }
  })
}

// The rule for a warning, as a reader of the saved file would apply it.
fn deserves_warning(file: [u8], background: Color) -> Bool {
  page = from_ppm(file)
  for row in 1..6 {
    for column in 0..12 {
      animal = chalk_in(page, row, column, background: background).values()
      gaps = animal.map(
        color => max(
          (Int(color.red) - background.red).abs(),
          max(
            (Int(color.green) - background.green).abs(),
            (Int(color.blue) - background.blue).abs(),
          ),
        )
      )

      if gaps.count(gap => gap <= 16) > animal.size / 4 { return true }
    }
  }

  false
}

// Returns the sheets that were warned of.
fn check_warnings(herd_wanted: Str, background: Color) -> List<Text> {
  digits = codec.hex([background.red, background.green, background.blue])
  result = run_command("{herd_wanted} -w 60 -o zoo -b {digits}")
  listed = result.stdout.lines().map(line => copy line.cut(' ').0)
  sheets = listed.filter(name => name != "migration.ppm")
  deserving = sheets.filter(name => deserves_warning(saved("zoo/{name}"), background))
  expect result.exit_code == 0 and result.stderr == warnings_of(deserving)
  deserving
}

test "several sheets are warned of in the listing's order" with scenarios {
  with_tool(() => {
    // This is the colour of the lion's mane, and of the horse's coat.
    expect check_warnings("2 -a lion,camel,horse", hex(0xffa04a)) == ["lion.ppm", "horse.ppm"]
  })
}

type Offset = Int where -30 <= it <= 30

fn offset_by(level: u8, offset: Offset) -> u8 { u8((Int(level) + offset).clamp(0, 255)) }

// Few colours are near an animal's chalk, so the background is drawn from around one of its sticks.
test "any saved sheet is warned of if, and only if, its animal is hard to see" (
  seed: Int,
  stick: Stick,
  offsets: [Offset; 3],
) with scenarios {
  set_time_limit(120s)
  design = herd.designs(seed)[0]
  chalk = design.palette.color(Mark { stick, pressure: :hard }, usual_background)
  background = Color {
    red: offset_by(chalk.red, offsets[0]),
    green: offset_by(chalk.green, offsets[1]),
    blue: offset_by(chalk.blue, offsets[2]),
  }

  with_tool(() => {
    _ = check_warnings("{seed} -a {design.species.name}", background)
  })
}

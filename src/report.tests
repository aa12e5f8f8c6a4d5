// What the real main lists, and which sheets it warns of.
import codec
import server/scenarios { CommandResult, run_command }
import ./herd
import ./palette { usual_background }
import ./picture { Color, hex }
import ./reader { chalk_in, from_ppm }
import ./sprite { Mark, Stick }
import ./tool {
  camel_line, check_listing, elephant_line, horse_line, lion_line, peacock_line, saved_file,
  warnings_of, with_tool,
}

const duck_line = "giraffe.ppm      Giraffe, lowered. Now a sort of duck, with 463 of 1310 pixels left after 28 footprints"

// The rule for a warning, as a reader of the saved file would apply it.
fn deserves_warning(file: [u8], background: Color) -> Bool {
  page = from_ppm(file)
  for row in 1..6 {
    for column in 0..12 {
      animal = chalk_in(page, row, column, background: background).values()
      gaps = animal.map(
        color => max(
          (Int(color.red) - background.red).abs(),
          max(
            (Int(color.green) - background.green).abs(),
            (Int(color.blue) - background.blue).abs(),
          ),
        )
      )

      if gaps.count(gap => gap <= 16) > animal.size / 4 { return true }
    }
  }

  false
}

// Returns the sheets that were warned of.
fn check_warnings(herd_wanted: Str, background: Color) -> List<Text> {
  digits = codec.hex([background.red, background.green, background.blue])
  result = run_command("{herd_wanted} -w 60 -o zoo -b {digits}")
  listed = result.stdout.lines().map(line => copy line.cut(' ').0)
  sheets = listed.filter(name => name != "migration.ppm")
  deserving = sheets.filter(name => deserves_warning(saved_file("zoo/{name}"), background))
  expect result.exit_code == 0 and result.stderr == warnings_of(deserving)
  deserving
}

type Offset = Int where -30 <= it <= 30

fn offset_by(level: u8, offset: Offset) -> u8 { u8((Int(level) + offset).clamp(0, 255)) }

test "it lists a sheet for each animal, and then the migration" with scenarios {
  check_listing("2 --out zoo --width 60", [
    camel_line,
    horse_line,
    elephant_line,
    peacock_line,
    lion_line,
  ])
}

test "a seed may be negative" with scenarios {
  check_listing("-7 --width 60", [
    "giraffe.ppm      Giraffe, amended. Now a plausible goat, with 590 of 1338 pixels left after 22 footprints",
    "horse.ppm        Horse, revised. Now a dachshund, broadly, with 785 of 2177 pixels left after 48 footprints",
    "crocodile.ppm    Crocodile, simplified. Now a newt, technically, with 397 of 1364 pixels left after 46 footprints",
    "stegosaurus.ppm  Stegosaurus, modernised. Now a competent tortoise, with 817 of 2403 pixels left after 61 footprints",
    "elephant.ppm     Elephant, abridged. Now a serviceable pig, with 1121 of 2959 pixels left after 63 footprints",
    "camel.ppm        Camel, levelled. Now a sheep, near enough, with 880 of 2614 pixels left after 51 footprints",
    "stag.ppm         Stag, reduced. Now an adequate rabbit, with 761 of 1855 pixels left after 41 footprints",
  ])
}

test "a chosen herd is listed in the list's order" with scenarios {
  check_listing("2 --width 60 --animals lion,horse", [lion_line, horse_line])
}

test "a herd may be one animal, with its ending and coat named" with scenarios {
  check_listing("13 --width 60 -a giraffe:violet:duck", [duck_line])
}

test "a herd may be seven animals, from several seeds" with scenarios {
  list = "giraffe:13:duck,horse:yellow,lion:41,peacock:1,elephant:pig,stag:pink:13,unicorn:donkey:1"
  check_listing("2 --width 60 --animals {list}", [
    duck_line,
    horse_line,
    "lion.ppm         Lion, domestic scale. Now somebody's cat, with 904 of 2950 pixels left after 93 footprints",
    "peacock.ppm      Peacock, first phase. Now a chick, again, with 428 of 2955 pixels left after 133 footprints",
    elephant_line,
    "stag.ppm         Stag, reduced. Now an adequate rabbit, with 794 of 1900 pixels left after 41 footprints",
    "unicorn.ppm      Unicorn, to budget. Now a reliable donkey, with 1081 of 2101 pixels left after 30 footprints",
  ])
}

test "the herd's seed and an entry's may be at the ends of their range" with scenarios {
  check_listing("-9223372036854775808 -w 60 -a stegosaurus,crocodile:newt:9223372036854775807", [
    "stegosaurus.ppm  Stegosaurus, modernised. Now a competent tortoise, with 883 of 2599 pixels left after 66 footprints",
    "crocodile.ppm    Crocodile, simplified. Now a newt, technically, with 467 of 1708 pixels left after 59 footprints",
  ])
}

test "a cat whose tassel leaves no print is listed like any other" with scenarios {
  check_listing("1369 --width 60 -a lion:cat", [
    "lion.ppm         Lion, domestic scale. Now somebody's cat, with 878 of 2638 pixels left after 80 footprints",
  ])
}

test "a sheet whose animal is hard to see gets a warning, and the rest is as usual" with scenarios {
  with_tool(() => {
    (herd_wanted, background, warned) = each(
      ("-a camel", "ffffff", "camel.ppm"),
      ("", "ffffff", "camel.ppm"),
      ("", "c8c4b8", ""),
      ("-a camel", "6fe3cf", "camel.ppm"),
      ("-a camel", "e3e3e3", "camel.ppm"),
      ("-a camel", "e2e2e2", ""),
      ("-a lion,horse:yellow,camel", "f5dc70", "horse.ppm"),
    )
    usual = run_command("2 --width 60 {herd_wanted}")
    expect usual.exit_code == 0 and usual.stderr == ""
    expect run_command("2 --width 60 {herd_wanted} -b {background}")
      == CommandResult { ..usual, stderr: warnings_of(warned.words().map(name => copy name)) }
  })
}

test "several sheets are warned of in the listing's order" with scenarios {
  with_tool(() => {
    // This is the colour of the lion's mane, and of the horse's coat.
    expect check_warnings("2 -a lion,camel,horse", hex(0xffa04a)) == ["lion.ppm", "horse.ppm"]
  })
}

// Few colours are near an animal's chalk, so the background is drawn from around one of its sticks.
test "any saved sheet is warned of if, and only if, its animal is hard to see" (
  seed: Int,
  stick: Stick,
  offsets: [Offset; 3],
) with scenarios {
  set_time_limit(120s)
  design = herd.usual_herd(seed)[0]
  chalk = design.palette.color(Mark { stick, pressure: :hard }, usual_background)
  background = Color {
    red: offset_by(chalk.red, offsets[0]),
    green: offset_by(chalk.green, offsets[1]),
    blue: offset_by(chalk.blue, offsets[2]),
  }

  with_tool(() => {
    _ = check_warnings("{seed} -a {design.species.name}", background)
  })
}

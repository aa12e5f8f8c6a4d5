// Which files the real main saves, and what's in them.
import server/scenarios { run_command }
import ./picture { hex }
import ./reader { chalk_in, from_ppm }
import ./tool { files_and_folders, saved_file, with_tool }

// Recounts each listed sheet, which has to have the name and the pixels that its line gives.
fn check_sheets_against(listing: Str, folder: Str, background: Color) {
  for line in listing.lines().filter(line => not line.starts_with("migration")) {
    [name, title, ..] = line.words().list() else panic("a line names a file and a species")
    [left, start, _] = line.words().filter_map(word => word.to_int()) else panic("it has 3 numbers")
    expect name == "{title.lower_ascii().trim_suffix(",")}.ppm"

    page = from_ppm(saved_file("{folder}/{name}"))
    for column in 0..12 {
      expect chalk_in(page, 0, column, background: background).size == start
      expect chalk_in(page, 5, column, background: background).size == left
    }

    expect chalk_in(page, 5, 12, cells: 2, background: background).size == start - left
    expect page.at(2047, 575) == background
  }
}

test "the saved pictures are of the seed's own herd, in a folder named after it" with scenarios {
  with_tool(() => {
    expect run_command("17 --width 150").exit_code == 0
    animals = herd.invent(17)
    expect saved_file("herd/17/migration.ppm") == model.draw(17, animals, 150).ppm()
    for animal in animals {
      expect saved_file("herd/17/{animal.design.species.name}.ppm")
        == sheet.draw(animal, hex(0x33363d)).ppm()
    }
  })
}

test "only the chosen sheets and their model are saved, in a folder of their own" with scenarios {
  with_tool(() => {
    expect run_command("-2 --width 150 --animals lion,stag:5").exit_code == 0
    expect files_and_folders().filter(name => name.ends_with(".ppm")).sorted()
      == ["lion", "migration", "stag"].map(name => "herd/-2-chosen/{name}.ppm")

    animals = herd.invent(-2, Choice.parse("lion,stag:5"))
    expect saved_file("herd/-2-chosen/migration.ppm") == model.draw(-2, animals, 150).ppm()
  })
}

test "a second seed replaces the pictures of the same names, and removes none" with scenarios {
  with_tool(() => {
    expect run_command("2 --out zoo --width 60").exit_code == 0
    (camel, horse) = (saved_file("zoo/camel.ppm"), saved_file("zoo/horse.ppm"))

    // This herd has a horse, and no camel.
    expect run_command("1 --out zoo --width 60").exit_code == 0
    expect saved_file("zoo/camel.ppm") == camel and saved_file("zoo/horse.ppm") != horse
  })
}

test "a second list replaces the first one's pictures of the same names, and removes none"
    with scenarios {
  with_tool(() => {
    names = ["horse", "lion", "migration"]
    expect run_command("2 -w 60 -a horse:goose,lion").exit_code == 0
    first = names.map(name => saved_file("herd/2-chosen/{name}.ppm"))
    expect run_command("2 -w 60 -a horse:41,stag").exit_code == 0
    second = names.map(name => saved_file("herd/2-chosen/{name}.ppm"))
    expect second[0] != first[0] and second[1] == first[1] and second[2] != first[2]
  })
}

test "a sheet is a PPM of a fixed size, and the model is one of the width that's asked for"
    with scenarios {
  with_tool(() => {
    expect run_command("2 --out zoo --width 60").exit_code == 0
    expect saved_file("zoo/horse.ppm").starts_with("P6\n2048 576\n255\n")
    expect saved_file("zoo/migration.ppm").starts_with("P6\n60 40\n255\n")
  })
}

test "each saved sheet has the pixels that its line says it has" with scenarios {
  with_tool(() => {
    listing = run_command("{each(1, -7)} --out zoo --width 60").stdout
    expect listing.lines().size >= 6
    check_sheets_against(listing, "zoo", hex(0x33363d))
  })
}

test "a background is on every sheet, and changes no line, name or model" with scenarios {
  with_tool(() => {
    (herd_wanted, option, code, folder) = each(
      ("2", "--background c8c4b8", 0xc8c4b8, "herd/2"),
      ("2 --animals lion,horse", "-b '#1B3A2A'", 0x1b3a2a, "herd/2-chosen"),
      ("2 -a horse", "-b 808080 --background c8c4b8", 0xc8c4b8, "herd/2-chosen"),
      ("2 -a horse", "-b concrete -b ffffff", 0xffffff, "herd/2-chosen"),
    )
    usual = run_command("{herd_wanted} --width 60")
    (names, migration) = (files_and_folders().sorted(), saved_file("{folder}/migration.ppm"))
    expect usual.exit_code == 0 and run_command("{herd_wanted} --width 60 {option}") == usual
    expect files_and_folders().sorted() == names
      and saved_file("{folder}/migration.ppm") == migration

    check_sheets_against(usual.stdout, folder, hex(u32(code)))
  })
}

test "a sheet is the same in any herd, whether its coat was named or all that was free"
    with scenarios {
  with_tool(() => {
    // Both of these are yellow, so the horse takes the next coat.
    expect run_command("6 -w 60 -o one -a lion:16,horse").exit_code == 0
    expect run_command("16 -w 60 -o other -a horse:6:green,stag,lion").exit_code == 0
    expect saved_file("one/lion.ppm") == saved_file("other/lion.ppm")
    expect saved_file("one/horse.ppm") == saved_file("other/horse.ppm")
  })
}

test "naming an ending leaves a sheet's top row as it was" with scenarios {
  with_tool(() => {
    expect run_command("2 -w 60 -o own -a horse").stdout.contains("dachshund")
    expect run_command("2 -w 60 -o named -a horse:goose").stdout.contains("goose")
    (own, named) = (from_ppm(saved_file("own/horse.ppm")), from_ppm(saved_file("named/horse.ppm")))
    expect chalk_in(own, 0, 0, cells: 16) == chalk_in(named, 0, 0, cells: 16)
    expect chalk_in(own, 5, 0) != chalk_in(named, 5, 0)
  })
}

// These check the rules on the finished picture, by counting its pixels as a reader would.
import random
import ./animal { Design }
import ./hand { Hand }
import ./herd
import ./palette { usual_background }
import ./picture { hex }
import ./reader { chalk_in }
import ./samples { animals_listed, sample_design, sample_of }
import ./species { Ending, Species }

fn is_one_piece(chalk: Map<(Int, Int), Color>) -> Bool {
  var waiting: List<(Int, Int)> = [chalk.keys()[0]], reached = Set<(Int, Int)>()
  while waiting.pop() is some((x, y)) {
    if not chalk.has((x, y)) or reached.has((x, y)) { continue }
    reached.add((x, y))
    waiting.extend([(x - 1, y), (x + 1, y), (x, y - 1), (x, y + 1)])
  }

  reached.size == chalk.size
}

fn pixels_moved(from: Map<(Int, Int), Color>, to: Map<(Int, Int), Color>) -> Int {
  from.count((spot, _) => not to.has(spot))
}

// The leftmost column, the rightmost column and the top row.
fn extent(chalk: Map<(Int, Int), Color>) -> [Int; 3] {
  var left = 128, right = 0, top = 96
  for (x, y), _ in chalk {
    (left, right, top) = (min(left, x), max(right, x), min(top, y))
  }

  [left, right, top]
}

fn check_sheet(design: Design) {
  sheet = draw(Animal(design), usual_background)
  expect (sheet.width, sheet.height) == (2048, 576)

  start = chalk_in(sheet, 0, 0).size
  var above = start + 1
  for row in 0..6 {
    frames = List.filled_by(12, column => chalk_in(sheet, row, column))
    footprints = chalk_in(sheet, row, 12, cells: 2).size
    expect frames[0].size < above
    above = frames[0].size
    for frame in frames {
      expect frame.size + footprints == start
      expect is_one_piece(frame)
      expect frame.count((_, color) => color == hex(0x08080c)) == 4
      expect frame.count((_, color) => color == hex(0xffffff)) >= 22
      expect frame.keys().map(spot => spot.1).max() == 91
    }

    check_caption(sheet, row, design.ending, usual_colors)

    // The caption ends before the sheet does.
    expect chalk_in(sheet, row, 14, cells: 2).all(((x, _), _) => x < 252)
    if row > 0 { check_walk(frames) }
  }
}

data CaptionColors { background: Color, story: Color, numbers: Color }

const usual_colors = CaptionColors {
  background: hex(0x33363d),
  story: hex(0xe8e6e0),
  numbers: hex(0x9a9ea8),
}

// The caption tells the animal's story, and its numbers are those of the pixels beside it.
fn check_caption(sheet: Picture, row: Int, ending: Ending, colors: CaptionColors) {
  story = match row {
    0 => "Peels itself upright, considers the sky"
    1 => "Sets off"
    else => "Gives up {ending.sacrifices[row - 2].what}"
  }

  background = colors.background
  left = chalk_in(sheet, row, 0, background: background).size
  spent = chalk_in(sheet, row, 12, cells: 2, background: background).size
  account = "{left} left + {spent} in footprints = {left + spent}"

  (story_pen, numbers_pen) = (Pen { color: colors.story }, Pen { color: colors.numbers })
  start = vec2(1800.5, F32(row * 96) + 54.5)
  var page = Picture(2048, 576, background)
  story_pen.write(edit page, story, start)
  numbers_pen.write(edit page, account, start + vec2(0, 17))
  if row == 5 {
    story_pen.write(edit page, "Continues as {ending.passes_for}", start + vec2(0, 34))
  }

  expect chalk_in(sheet, row, 14, cells: 2, background: background)
    == chalk_in(page, row, 14, cells: 2, background: background)
}

// How much of what's on the ground is found this far to the right in the loop's next frame.
fn ground_carried(frames: [Map<(Int, Int), Color>], by: Int) -> Int {
  List
    .filled_by(12, at => {
      frames[at].count(((x, y), _) => y == 91 and frames[(at + 1) % 12].has((x + by, y)))
    })
    .sum()
}

fn check_walk(frames: [Map<(Int, Int), Color>]) {
  // Nothing is squashed against the edge of the cell.
  for frame in frames { expect frame.all(((x, y), _) => 1 < x < 126 and y > 1) }

  // It faces right, and walks that way: the feet that are on the ground slide to the left.
  for frame in frames {
    expect frame.all(((x, _), color) => color != hex(0x08080c) or x > 64)
  }

  expect [-1, -2].sum(by => ground_carried(frames, by))
    > [1, 2].sum(by => ground_carried(frames, by))

  // No ear, tail or whisker drops out for a frame: the outermost pixels only move a little.
  for at, frame in frames {
    (now, next) = (extent(frame), extent(frames[(at + 1) % 12]))
    for side in 0..3 { expect (now[side] - next[side]).abs() <= 5 }
  }

  // Every frame moves, and going back to the first is no more of a jump than the other steps.
  steps = List.filled_by(11, at => pixels_moved(frames[at], frames[at + 1]))
  expect steps.all(moved => moved > 0)
  expect steps.max() is some(largest) and 0 < pixels_moved(frames[11], frames[0]) <= largest
}

test "every ending's sheet keeps the rules" {
  species = each(Species.all)
  var rng = random.new(Int(species))
  for ending in species.endings() {
    check_sheet(sample_design(species, ending, Hand.invent(edit rng)))
  }
}

test "so does one by the most generous hand, or the meanest" {
  species = each(Species.all)
  hand = each(
    Hand { body: vec2(1.12, 1.15), legs: 1.25, neck: 1.18, head: 1.22, wobble: 0 },
    Hand { body: vec2(0.92, 0.88), legs: 0.8, neck: 0.92, head: 0.95, wobble: 500 },
  )

  check_sheet(sample_design(species, species.endings()[species.endings().size - 1], hand))
}

test "so does any animal that a seed invents, in its own colours" (seed: Int) {
  set_time_limit(120s)
  check_sheet(herd.usual_herd(seed)[0])
}

test "so does a chosen animal that isn't in its seed's usual herd, or has a new ending and coat" {
  list = each("stag", "crocodile:newt:violet", "horse:goose:pink")
  check_sheet(animals_listed(2, list)[0].design)
}

test "a lion's mane is left in prints of its own colour, and its shoulders in the coat's" {
  sheet = draw(sample_of(:lion), usual_background)
  (mint, red) = (hex(0x61b9ac), hex(0xce655e))
  prints = List.filled_by(6, row => chalk_in(sheet, row, 12, cells: 2))
  expect prints[5].all((_, color) => color == mint or color == red)

  added = List.filled_by(5, row => prints[row + 1].filter((spot, _) => not prints[row].has(spot)))
  expect added[1].count((_, color) => color == red) > 300
  expect added[2].count((_, color) => color == mint) > 300
}

test "a whisker, a tail and a plume are there all through a walking loop" {
  // Each has its tip at (x, y) in the third row, give or take a nod or a wag.
  (seed, species, x, y) = each(
    (3, Species.lion, 102, 59),
    (375, Species.elephant, 24, 74),
    (132, Species.peacock, 91, 23),
  )
  design =
    herd.usual_herd(seed).first_where(design => design.species == species) else panic("it's there")
  sheet = draw(Animal(design), usual_background)
  for column in 0..12 {
    expect chalk_in(sheet, 2, column)
      .any((spot, _) => (spot.0 - x).abs() <= 3 and (spot.1 - y).abs() <= 3)
  }
}

// What each colour of a mint and red animal on the usual background should be on this one.
fn recolourings(background: Color) -> Map<Color, Color> {
  var colors = Map.of_pairs([(hex(0x08080c), hex(0x08080c))])
  for stick in [hex(0x6fe3cf), hex(0xff7468), hex(0xffffff)] {
    for showing in [F32(0), 0.24, 0.42, 0.6, 0.86] {
      colors[stick.mix(hex(0x33363d), showing)] = stick.mix(background, showing)
    }
  }

  colors
}

// Every pixel of chalk is where it usually is, and differs only by what shows through it.
fn check_same_chalk(animal: Animal, background: Color) {
  (usual, sheet) = (draw(animal, hex(0x33363d)), draw(animal, background))
  colors = recolourings(background)
  for row in 0..6 {
    was = chalk_in(usual, row, 0, cells: 14)
    expect chalk_in(sheet, row, 0, cells: 14, background: background).keys() == was.keys()
    for (x, y), before in was {
      shade = colors.get(before) else panic("it's a shade of one of the sticks")
      wanted = if shade == background { Color { ..shade, blue: shade.blue ^ 1 } } else { shade }
      expect sheet.at(x, row * 96 + y) == wanted
    }
  }
}

test "a sheet has the same chalk on any background, even one that's the colour of its chalk" {
  (concrete, black, white, pupil) = (0xc8c4b8, 0x000000, 0xffffff, 0x08080c)
  (coat, trim, nearly_coat) = (0x6fe3cf, 0xff7468, 0x71e1d2)
  code = each(concrete, black, white, pupil, coat, trim, nearly_coat)
  check_same_chalk(sample_of(:lion), hex(u32(code)))
}

test "a caption is written on the sheet's own background, in inks that suit it" {
  (background, story, numbers) = each(
    (hex(0x1b3a2a), hex(0xe8e6e0), hex(0x9a9ea8)),
    (hex(0x808080), hex(0x000000), hex(0x000000)),
    (hex(0xc8c4b8), hex(0x000000), hex(0x33363d)),
  )
  lion = sample_of(:lion)
  colors = CaptionColors { background, story, numbers }
  check_caption(draw(lion, background), 5, lion.design.ending, colors)
}

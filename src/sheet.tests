// These check the rules on the finished picture, by counting its pixels as a reader would.
import random
import ./hand { Hand }
import ./herd
import ./picture { Color }
import ./reader { chalk_in }
import ./species { Fate, Species }

fn is_one_piece(chalk: Map<(Int, Int), Color>) -> Bool {
  var waiting: List<(Int, Int)> = [chalk.keys()[0]], reached = Set<(Int, Int)>()
  while waiting.pop() is some((x, y)) {
    if not chalk.has((x, y)) or reached.has((x, y)) { continue }
    reached.add((x, y))
    waiting.extend([(x - 1, y), (x + 1, y), (x, y - 1), (x, y + 1)])
  }

  reached.size == chalk.size
}

fn pixels_moved(from: Map<(Int, Int), Color>, to: Map<(Int, Int), Color>) -> Int {
  from.count((spot, _) => not to.has(spot))
}

// The leftmost column, the rightmost column and the top row.
fn extent(chalk: Map<(Int, Int), Color>) -> [Int; 3] {
  var left = 128, right = 0, top = 96
  for (x, y), _ in chalk {
    (left, right, top) = (min(left, x), max(right, x), min(top, y))
  }

  [left, right, top]
}

fn check_sheet(species: Species, fate: Fate, hand: Hand) {
  sheet = draw(Animal(Design { species, fate, hand, palette: Palette { coat: :mint, trim: :red } }))
  expect (sheet.width, sheet.height) == (2048, 576)

  start = chalk_in(sheet, 0, 0).size
  var above = start + 1
  for row in 0..6 {
    frames = List.filled_by(12, column => chalk_in(sheet, row, column))
    footprints = chalk_in(sheet, row, 12, cells: 2).size
    expect frames[0].size < above
    above = frames[0].size
    for frame in frames {
      expect frame.size + footprints == start
      expect is_one_piece(frame)
      expect frame.count((_, color) => color == hex(0x08080c)) == 4
      expect frame.count((_, color) => color == hex(0xffffff)) >= 20
      expect frame.keys().map(spot => spot.1).max() == 91
    }

    // The caption ends before the sheet does.
    expect chalk_in(sheet, row, 14, cells: 2).all(((x, _), _) => x < 252)
    if row > 0 { check_walk(frames) }
  }
}

fn check_walk(frames: [Map<(Int, Int), Color>]) {
  // Nothing is squashed against the edge of the cell.
  for frame in frames { expect frame.all(((x, y), _) => 1 < x < 126 and y > 1) }

  // No ear, tail or whisker drops out for a frame: the outermost pixels only move a little.
  for at, frame in frames {
    (now, next) = (extent(frame), extent(frames[(at + 1) % 12]))
    for side in 0..3 { expect (now[side] - next[side]).abs() <= 5 }
  }

  // Every frame moves, and going back to the first is no more of a jump than the other steps.
  steps = List.filled_by(11, at => pixels_moved(frames[at], frames[at + 1]))
  expect steps.all(moved => moved > 0)
  expect steps.max() is some(largest) and 0 < pixels_moved(frames[11], frames[0]) <= largest
}

test "every fate's sheet keeps the rules" {
  species = each(Species.all)
  var rng = random.new(Int(species))
  for fate in species.fates() { check_sheet(species, fate, Hand.invent(edit rng)) }
}

test "so does one by the most generous hand, or the meanest" {
  species = each(Species.all)
  hand = each(
    Hand { body: vec2(1.12, 1.15), legs: 1.25, neck: 1.18, head: 1.22, wobble: 0 },
    Hand { body: vec2(0.92, 0.88), legs: 0.8, neck: 0.92, head: 0.95, wobble: 500 },
  )

  check_sheet(species, species.fates()[species.fates().size - 1], hand)
}

test "so does any animal that a seed invents" (seed: Int) {
  set_time_limit(120s)
  Design { species, fate, hand, .. } = herd.designs(seed)[0]
  check_sheet(species, fate, hand)
}

import ./anatomy { Feet }
import ./samples { animals_listed, sample_animal, sample_of }
import ./sprite { Spot, Stick }

test "the elephant's stages tell its story" {
  elephant = sample_of(:elephant)
  expect elephant.stages[1..4].map(stage => stage.caption)
    == ["Sets off", "Gives up its ears", "Gives up its trunk"]
  expect elephant.arrival().ledger.left * 2 < elephant.arrival().ledger.start
}

test "a lion leaves its mane on the pavement" {
  lion = sample_of(:lion)
  (before, after) = (lion.stages[1].ledger.footprints, lion.stages[2].ledger.footprints)
  in_trim = after[before.size..].filter(footprint => footprint.stick == :trim)
  expect in_trim.sum(footprint => footprint.pixels.size) > 300
}

fn top_of(frame: Sprite) -> Int? { frame.grains.map(grain => grain.spot.y).min() }

test "an animal rises from the pavement, looks up, and looks ahead again" {
  frames = sample_of(:giraffe).stages[0].frames
  for at in 1..=5 {
    expect top_of(frames[at]) is some(now)
      and top_of(frames[at - 1]) is some(before)
      and now < before
  }

  expect frames[8].grains[0].spot.y < frames[5].grains[0].spot.y
  expect frames[11] == frames[5]
}

test "a giraffe's track turns from hooves to webs" {
  footprints = sample_of(:giraffe).arrival().ledger.footprints
  expect footprints.first()?.pixels == Footprint.of(:hooves, :coat).pixels
  expect footprints.last()?.pixels == Footprint.of(:webs, :coat).pixels
}

fn anatomy_in(ending: Ending, row: Int) -> Anatomy {
  if row < 2 { ending.whole } else { ending.sacrifices[row - 2].after }
}

fn scale_in(design: Design, row: Int) -> F32 {
  design.hand.scale_for(design.ending.whole) * (1 - wear * F32(row))
}

// What a frame is meant to be a picture of.
fn figure_for(design: Design, row: Int, column: Int) -> Figure {
  Design { ending, hand, .. } = design
  (anatomy, scale) = (anatomy_in(ending, row), scale_in(design, row))
  if row > 0 {
    return hand.figure(anatomy, scale, Pose { stride: F32(column) / 12 })
  }

  if column < 5 {
    return hand.figure(anatomy, scale, Pose {}).peeled(F32(column) / 5)
  }

  hand.figure(anatomy, scale, Pose { gaze: full_gaze * gazes[column - 5] })
}

// Whether there's chalk within two pixels of this spot.
fn is_near(chalk: Set<Spot>, spot: Spot) -> Bool {
  chalk.has(spot)
    or List
      .filled_by(25, i => Spot { x: spot.x + i % 5 - 2, y: spot.y + i / 5 - 2 })
      .any(near => chalk.has(near))
}

// With chalk to spare, a figure has all its parts. So a frame that has them too is only thinner.
fn check_has_every_part(seed: Int, species: Species) {
  endings = species.endings()
  walker = sample_animal(species, endings[seed.floor_mod(endings.size)], seed)
  for row, stage in walker.stages {
    for column, frame in stage.frames {
      drawn = Set.of(frame.grains.map(grain => grain.spot))
      generous = figure_for(walker.design, row, column).draw(frame.grains.size * 11 / 10)
      parts = generous.grains.filter(grain => grain.mark.pressure != :dust)
      expect parts.filter(grain => not is_near(drawn, grain.spot)) == []
    }
  }
}

test "no frame of a lion leaves a part of it off" { check_has_every_part(9, :lion) }

test "and nor does a frame of any animal" (seed: Int, species: Species) {
  set_time_limit(120s)
  check_has_every_part(seed, species)
}

// These are README.md's numbers.
table print_size(feet: Feet) -> Int {
  :webs   => 19
  :paws   => 22
  :stumps => 26
  :hooves => 34
}

// How many more pixels of trim the row above ends with than this row's animal has, standing still.
fn trim_lost(walker: Animal, row: Int) -> Int {
  Design { ending, hand, .. } = walker.design
  standing = hand.figure(anatomy_in(ending, row), scale_in(walker.design, row), Pose {})
  (before, after) = (walker.stages[row - 1].frames[11], standing.draw(standing.area()))
  before.grains.count(grain => grain.mark.stick == :trim)
    - after.grains.count(grain => grain.mark.stick == :trim)
}

fn new_prints(walker: Animal, row: Int) -> List<Stick> {
  earlier = walker.stages[row - 1].ledger.footprints.size
  walker.stages[row].ledger.footprints[earlier..].map(footprint => footprint.stick)
}

fn check_trim_prints(walker: Animal) {
  for row in 1..6 {
    (lost, size) = (trim_lost(walker, row), print_size(anatomy_in(walker.design.ending, row).feet))
    prints = new_prints(walker, row)
    in_trim = prints.count(stick => stick == :trim)
    expect (in_trim > 0) == (lost >= size)
    expect in_trim * size <= max(lost, 0)
    expect in_trim < prints.size and prints[in_trim..].all(stick => stick == :coat)
  }
}

test "in all sixteen endings, trim leaves prints just when a whole print's worth has gone" {
  expect Species.all.sum(species => species.endings().size) == 16
  (species, seed) = (each(Species.all), each(1, 2, 3))
  for ending in species.endings() { check_trim_prints(sample_animal(species, ending, seed)) }
}

test "and so it does by any hand" (seed: Int, species: Species) {
  set_time_limit(120s)
  for ending in species.endings() { check_trim_prints(sample_animal(species, ending, seed)) }
}

test "a tassel that's one pixel short of a print leaves none" {
  cat = animals_listed(1369, "lion:cat")[0]
  expect cat.stages[4].caption == "Gives up its tassel" and trim_lost(cat, 4) == 21
  expect new_prints(cat, 4) == List.filled(10, Stick.coat)
}

test "exactly a print's worth of trim leaves one" {
  goat = animals_listed(0, "giraffe:goat")[0]
  expect trim_lost(goat, 4) == print_size(:hooves)
  expect new_prints(goat, 4).count(stick => stick == :trim) == 1
}

import random

fn invented(species: Species, fate: Fate, seed: Int) -> Animal {
  var rng = random.new(seed)
  palette = Palette { coat: :blue, trim: :pink }
  Animal(Design { species, fate, hand: Hand.invent(edit rng), palette })
}

test "the elephant's stages tell its story" {
  elephant = invented(:elephant, Species.elephant.fates()[0], 1)
  expect elephant.stages[1..4].map(stage => stage.caption)
    == ["Sets off", "Gives up its ears", "Gives up its trunk"]
  expect elephant.arrival().ledger.left * 2 < elephant.arrival().ledger.start
}

test "a lion leaves its mane on the pavement" {
  lion = invented(:lion, Species.lion.fates()[0], 1)
  (before, after) = (lion.stages[1].ledger.footprints, lion.stages[2].ledger.footprints)
  in_trim = after[before.size..].filter(footprint => footprint.stick == :trim)
  expect in_trim.sum(footprint => footprint.pixels.size) > 300
}

fn top_of(frame: Sprite) -> Int? { frame.grains.map(grain => grain.spot.y).min() }

test "an animal rises from the pavement, looks up, and looks ahead again" {
  frames = invented(:giraffe, Species.giraffe.fates()[0], 1).stages[0].frames
  for at in 1..=5 {
    expect top_of(frames[at]) is some(now)
      and top_of(frames[at - 1]) is some(before)
      and now < before
  }

  expect frames[8].grains[0].spot.y < frames[5].grains[0].spot.y
  expect frames[11] == frames[5]
}

test "a giraffe's track turns from hooves to webs" {
  footprints = invented(:giraffe, Species.giraffe.fates()[0], 1).arrival().ledger.footprints
  expect footprints.first()?.pixels == Footprint.of(:hooves, :coat).pixels
  expect footprints.last()?.pixels == Footprint.of(:webs, :coat).pixels
}

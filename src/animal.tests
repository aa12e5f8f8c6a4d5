import random

fn invented(species: Species, fate: Fate, seed: Int) -> Animal {
  var rng = random.new(seed)
  palette = Palette { coat: :blue, trim: :pink }
  Animal(Design { species, fate, hand: Hand.invent(edit rng), palette })
}

test "the elephant's stages tell its story" {
  elephant = invented(:elephant, Species.elephant.fates()[0], 1)
  expect elephant.stages[1..4].map(stage => stage.caption)
    == ["Sets off", "Gives up its ears", "Gives up its trunk"]
  expect elephant.arrival().ledger.left * 2 < elephant.arrival().ledger.start
}

test "a lion leaves its mane on the pavement" {
  lion = invented(:lion, Species.lion.fates()[0], 1)
  (before, after) = (lion.stages[1].ledger.footprints, lion.stages[2].ledger.footprints)
  expect after[before.size..].count(footprint => footprint.stick == :trim) > 30
}

test "a herd has five to seven animals, of different species and coats" (seed: Int) {
  herd = usual_herd(seed)
  expect 5 <= herd.size <= 7
  expect Set.of(herd.map(design => design.species)).size == herd.size
  expect Set.of(herd.map(design => design.palette.coat)).size == herd.size
  expect herd.all(design => design.palette.trim != design.palette.coat)
}

test "a seed always gives the same herd, and the next seed gives another" (seed: i32) {
  expect usual_herd(seed) == usual_herd(seed)
  expect usual_herd(seed) != usual_herd(Int(seed) + 1)
}

test "every ending turns up" {
  var endings = Set<Text>()
  for seed in 0..40 {
    endings.extend(usual_herd(seed).map(design => design.ending.passes_for))
  }

  expect endings.size == Species.all.sum(species => species.endings().size)
}

test "a seed's animal of a species is the one in its usual herd" (seed: Int) {
  for usual in usual_herd(seed) { expect seeds_own(seed, usual.species) == usual }
}

// The seed's animals that aren't in its usual herd.
fn absentees(seed: Int) -> List<Design> {
  Species.all
    .map(species => seeds_own(seed, species))
    .filter(design => not usual_herd(seed).has(design))
}

test "no two of a seed's ten animals have the same proportions" (seed: Int) {
  hands = Species.all.map(species => seeds_own(seed, species).hand)
  for hand in hands { expect hands.count(other => other == hand) == 1 }
}

test "the animals that aren't in a usual herd have the usual variety" {
  all = List.filled_by(300, seed => seed).flat_map(seed => absentees(seed))
  for species in Species.all {
    found = all.filter(design => design.species == species)
    expect Set.of(found.map(design => design.ending.word)) == Set.of(species.ending_words())
    expect Set.of(found.map(design => design.palette.coat)).size == 8
    expect Set.of(found.map(design => design.hand.legs.bits())).size == found.size

    gaps = found.map(design => (Int(design.palette.trim) - Int(design.palette.coat)).floor_mod(8))
    expect Set.of(gaps) == Set.of([2, 3, 4, 5, 6])
  }
}

fn designs_listed(seed: Int, list: Str) -> List<Design> { chosen_herd(seed, Choice.parse(list)) }

test "listing a usual herd's species gives that herd" (seed: Int) {
  expect designs_listed(seed, usual_herd(seed).map(design => design.species.name).join(","))
    == usual_herd(seed)
}

test "an entry takes the animal of its own seed, or else that of the herd's" (seed: Int, own: Int) {
  expect designs_listed(seed, "lion:{own},horse")[0] == seeds_own(own, :lion)
  expect designs_listed(seed, "horse,lion:{own}")[0] == seeds_own(seed, :horse)
}

test "of two yellow animals, the later one turns green" {
  horse = seeds_own(6, :horse)
  expect horse.palette == Palette { coat: :yellow, trim: :blue }
  expect designs_listed(6, "lion:16,horse")
    == [seeds_own(16, :lion), Design { ..horse, palette: Palette { coat: :green, trim: :violet } }]
}

test "an animal is the same alone as in any company" (seed: Int, other_seed: Int) {
  var rng = random.new(seed)
  entries = rng.sample(Species.all, 7).map(species => "{species.name}:{rng.between(-99, 99)}")
  herd = designs_listed(seed, entries.join(","))
  expect Set.of(herd.map(design => design.palette.coat)).size == 7
  for at, design in herd {
    alone = "{entries[at]}:{design.ending.word}:{design.palette.coat.name}"
    expect designs_listed(other_seed, alone) == [design]
  }
}

test "an ending keeps an animal's colours and its first two stages" {
  species = each(Species.all.filter(species => species.endings().size > 1))
  [one, other] = species.ending_words()
      .map(word => Animal(designs_listed(2, "{species.name}:{word}")[0]))
    else panic("it has two")
  expect [one.design.ending.word, other.design.ending.word] == species.ending_words()
  expect one.design.palette == other.design.palette and one.stages[..2] == other.stages[..2]
  expect one.arrival() != other.arrival()
}

test "a new coat changes no shape and no count" {
  (own, dyed) = (Animal(designs_listed(2, "lion")[0]), Animal(designs_listed(2, "lion:violet")[0]))
  expect dyed.design.palette.coat == :violet and own.design.palette.coat != :violet
  expect dyed.stages == own.stages
}

test "a herd has five to seven animals, of different species and coats" (seed: Int) {
  herd = designs(seed)
  expect 5 <= herd.size <= 7
  expect Set.of(herd.map(design => design.species)).size == herd.size
  expect Set.of(herd.map(design => design.palette.coat)).size == herd.size
  expect herd.all(design => design.palette.trim != design.palette.coat)
}

test "a seed always gives the same herd, and the next seed gives another" (seed: i32) {
  expect designs(seed) == designs(seed)
  expect designs(seed) != designs(Int(seed) + 1)
}

test "every fate turns up" {
  var endings = Set<Text>()
  for seed in 0..40 {
    endings.extend(designs(seed).map(design => design.fate.passes_for))
  }

  expect endings.size == Species.all.sum(species => species.fates().size)
}

test "a seed's animal of a species is the one in its usual herd" (seed: Int) {
  for usual in designs(seed) { expect design_of(seed, usual.species) == usual }
}

// The seed's animals that aren't in its usual herd.
fn absentees(seed: Int) -> List<Design> {
  Species.all
    .map(species => design_of(seed, species))
    .filter(design => not designs(seed).has(design))
}

test "no two of a seed's ten animals have the same proportions" (seed: Int) {
  hands = Species.all.map(species => design_of(seed, species).hand)
  for hand in hands { expect hands.count(other => other == hand) == 1 }
}

test "the animals that aren't in a usual herd have the usual variety" {
  all = List.filled_by(300, seed => seed).flat_map(seed => absentees(seed))
  for species in Species.all {
    found = all.filter(design => design.species == species)
    expect Set.of(found.map(design => design.fate.ending)) == Set.of(species.endings())
    expect Set.of(found.map(design => design.palette.coat)).size == 8
    expect Set.of(found.map(design => design.hand.legs.bits())).size == found.size

    gaps = found.map(design => (Int(design.palette.trim) - Int(design.palette.coat)).floor_mod(8))
    expect Set.of(gaps) == Set.of([2, 3, 4, 5, 6])
  }
}

test "a herd has five to seven animals, of different species and coats" (seed: Int) {
  herd = designs(seed)
  expect 5 <= herd.size <= 7
  expect Set.of(herd.map(design => design.species)).size == herd.size
  expect Set.of(herd.map(design => design.palette.coat)).size == herd.size
  expect herd.all(design => design.palette.trim != design.palette.coat)
}

test "a seed always gives the same herd, and the next seed gives another" (seed: i32) {
  expect designs(seed) == designs(seed)
  expect designs(seed) != designs(Int(seed) + 1)
}

test "every fate turns up" {
  var endings = Set<Text>()
  for seed in 0..40 {
    endings.extend(designs(seed).map(design => design.fate.passes_for))
  }

  expect endings.size == Species.all.sum(species => species.fates().size)
}

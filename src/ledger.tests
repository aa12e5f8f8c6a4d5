test "a walk stops before it would cost too much" {
  var ledger = Ledger(200)
  ledger.walk(Footprint.of(:hooves, :coat), down_to: 80)
  expect ledger.left == 98 and ledger.footprints.size == 3

  ledger.walk(Footprint.of(:webs, :trim), down_to: 41)
  expect ledger.left == 41 and ledger.footprints.size == 6 and ledger.start == 200
}

test "even a walk to nowhere costs a footprint" {
  var ledger = Ledger(100)
  ledger.walk(Footprint.of(:paws, :coat), down_to: 100)
  expect ledger.left == 78
}

test "every footprint fits its square" {
  feet = each(Feet.all)
  expect sole(feet).words().map(row => row.size) == List.filled(7, 7)
  pixels = Footprint.of(feet, :coat).pixels
  expect pixels.all(spot => spot.x < footprint_side and spot.y < footprint_side)
}

test "a walk stops before it would cost too much" {
  var ledger = Ledger(100)
  ledger.walk(Footprint.of(:hooves, :coat), down_to: 40)
  expect ledger.left == 52 and ledger.footprints.size == 3

  ledger.walk(Footprint.of(:webs, :trim), down_to: 25)
  expect ledger.left == 25 and ledger.footprints.size == 6 and ledger.start == 100
}

test "even a walk to nowhere costs a footprint" {
  var ledger = Ledger(100)
  ledger.walk(Footprint.of(:paws, :coat), down_to: 100)
  expect ledger.left == 90
}

test "every footprint fits its square" {
  pixels = Footprint.of(each(Feet.all), :coat).pixels
  expect pixels.all(spot => spot.x < footprint_side and spot.y < footprint_side)
}

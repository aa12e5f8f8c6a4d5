import ./species { Species }

test "any hand's drawing of any animal stands in the middle of its room" (
  seed: Int,
  kind: Species,
) {
  var rng = random.new(seed)
  hand = Hand.invent(edit rng)
  whole = kind.endings()[0].whole
  (low, high) = hand.figure(whole, hand.scale_for(whole), Pose {}).bounds()
  expect high.x - low.x < room.x + 2 and high.y < room.y + 1
  expect (low.x + high.x).abs() < 1.01
}

test "two children draw different horses" {
  var rng = random.new(1)
  (first, second) = (Hand.invent(edit rng), Hand.invent(edit rng))
  horse = Species.horse.endings()[0].whole
  expect first.figure(horse, 1, Pose {}).draw(1900) != second.figure(horse, 1, Pose {}).draw(1900)
}

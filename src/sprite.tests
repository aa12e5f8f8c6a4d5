fn coat_at(distance: Int) -> Wish {
  Wish { distance: F32(distance), mark: Mark { stick: :coat, pressure: :firm } }
}

fn squared_distance(spot: Spot, x: Int, y: Int) -> Int { (spot.x - x).pow(2) + (spot.y - y).pow(2) }

test "the right amount of chalk draws the shape exactly, wherever in it the eye is" {
  eye = each(Spot { x: 50, y: 50 }, Spot { x: 54, y: 47 })
  disc = draw(eye, 81, spot => coat_at(squared_distance(spot, 50, 50)))
  expect disc.grains.size == 81
  expect disc.grains.all(grain => squared_distance(grain.spot, 50, 50) <= 25)
}

test "a shape in two pieces is joined up" {
  pair = draw(Spot { x: 20, y: 50 }, 400, spot => {
    coat_at(min(squared_distance(spot, 20, 50), squared_distance(spot, 40, 50)))
  })

  for x in 20..=40 { expect pair.grains.any(grain => grain.spot.x == x) }
}

test "a shape that leaves the cell is stopped short of the edge" {
  corner = draw(Spot { x: 3, y: 90 }, 60, spot => coat_at(squared_distance(spot, 0, 95)))
  expect corner.grains.map(grain => grain.spot.x).min() == 1
  expect corner.grains.map(grain => grain.spot.y).max() == 91
}

test "the last pixel of chalk is the eye" {
  speck = draw(Spot { x: 9, y: 9 }, 1, _ => coat_at(0))
  expect speck.grains.map(grain => grain.mark.stick) == [Stick.pupil]
}

test "the edge of a cross is all but its middle" {
  cross = draw(Spot { x: 9, y: 9 }, 5, spot => coat_at(squared_distance(spot, 9, 9)))
  expect cross.edge().size == 4 and not cross.edge().has(Spot { x: 9, y: 9 })
}

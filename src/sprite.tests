fn coat_at(distance: Int) -> Wish {
  Wish { distance: F32(distance), mark: Mark { stick: :coat, pressure: :firm } }
}

fn squared_distance(spot: Spot, x: Int, y: Int) -> Int { (spot.x - x).pow(2) + (spot.y - y).pow(2) }

fn eye_at(x: Int, y: Int) -> Eye { Eye { spot: Spot { x, y } } }

test "the right amount of chalk draws the shape exactly, wherever in it the eye is" {
  eye = each(eye_at(50, 50), eye_at(52, 48))
  disc = draw(eye, 81, spot => coat_at(squared_distance(spot, 50, 50)))
  expect disc.grains.size == 81
  expect disc.grains.all(grain => squared_distance(grain.spot, 50, 50) <= 25)
}

test "a shape in two pieces is joined up" {
  pair = draw(eye_at(20, 50), 400, spot => {
    coat_at(min(squared_distance(spot, 20, 50), squared_distance(spot, 40, 50)))
  })

  for x in 20..=40 { expect pair.grains.any(grain => grain.spot.x == x) }
}

test "a shape that leaves the cell is stopped short of the edge" {
  corner = draw(eye_at(6, 85), 90, spot => coat_at(squared_distance(spot, 0, 95)))
  expect corner.grains.map(grain => grain.spot.x).min() == 1
  expect corner.grains.map(grain => grain.spot.y).max() == 91
}

// The rows around an eye at (9, 9), with # for pupil and o for white.
fn picture_of(drawn: Sprite) -> Text {
  List
    .filled_by(
      7,
      down => List
        .filled_by(5, right => {
          grain =
            drawn.grains.first_where(grain => grain.spot == Spot { x: 7 + right, y: 7 + down })
          match grain?.mark.stick {
            some(:pupil) => "#"
            some(:white) => "o"
            some(_) => "?"
            none => "."
          }
        })
        .join(""),
    )
    .join(" ")
}

test "the last of the chalk is the eye" {
  expect picture_of(draw(eye_at(9, 9), 26, _ => coat_at(0)))
    == ".ooo. ooooo oo##o oo##o ooooo .ooo. ....."
  expect picture_of(draw(Eye { ..eye_at(9, 9), is_looking_up: true }, 26, _ => coat_at(0)))
    == "..... .ooo. oo##o oo##o ooooo ooooo .ooo."
}

test "the edge of an eye is all but its middle" {
  edge = draw(eye_at(9, 9), 26, _ => coat_at(0)).edge()
  expect edge.size == 14
  for x in 8..=10 {
    for y in 8..=11 { expect not edge.has(Spot { x, y }) }
  }
}

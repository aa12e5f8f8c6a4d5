fn ball() -> Figure {
  Figure {
    layers: [Layer { stick: :coat, style: :outlined, shapes: [disc(vec2(0, 20), 10)] }],
    eye: vec2(3, 22),
  }
}

fn mark_at(drawn: Sprite, x: F32, y: F32) -> Mark? {
  drawn.grains.first_where(grain => grain.spot == spot_at(vec2(x, y)))?.mark
}

test "a figure's area is the pixels inside it" {
  expect ball().area() == 316
  expect ball().placed(2, vec2(5, 0)).area() == 1264
  expect ball().placed(2, vec2(5, 0)).bounds() == (vec2(-15, 20), vec2(25, 60))
}

test "a shape has a hard outline, a softer fill and an eye" {
  drawn = ball().draw(316)
  expect mark_at(drawn, -9.5, 20) == Mark { stick: :coat, pressure: :hard }
  expect mark_at(drawn, -3, 17)?.pressure is some(:faint | :light | :firm)
  expect mark_at(drawn, -10.5, 20) is none
  expect drawn.grains.count(grain => grain.mark.stick == :pupil) == 4
  expect drawn.grains.count(grain => grain.mark.stick == :white) == 22
}

test "a marking colours the animal, and doesn't spill over its edge" {
  var striped = ball()
  stripe = line([vec2(-5, 0), vec2(-5, 40)], 2, 2)
  striped.layers.push(Layer { stick: :trim, style: :marking, shapes: stripe })
  expect striped.area() == 316
  expect mark_at(striped.draw(316), -5, 20)?.stick == :trim
  expect mark_at(striped.draw(316), -5, 35) is none
}

test "a stroke stays thick enough to draw, however small the figure gets" {
  stick = Figure {
    layers: [Layer { stick: :coat, style: :solid, shapes: line([vec2(0, 0), vec2(0, 200)], 1, 1) }],
    eye: vec2(0, 200),
  }.placed(0.2, vec2(0, 0))

  expect mark_at(stick.draw(stick.area()), 0, 0) is not none
}

test "a fold can be undone, on both sides of its crease" {
  fold = Fold { height: 30, stretch: 1.2 }
  point = vec2(7, each(F32(0), 12, 30, 55))
  expect (fold.undo(fold.apply(point)) - point).length() < 0.001
}

type Degrees = Int where 0 <= it < 360
type Wobble = Int where 0 <= it <= 500

test "a thin line is drawn to its tip, at any angle and by any hand, though chalk is short" (
  angle: Degrees,
  wobble: Wobble,
) {
  middle = vec2(0, 45)
  tips = List.filled_by(6, i => middle + shading.direction(F32(angle + i * 60).to_radians()) * 36)
  shapes = [disc(middle, 20)] + tips.flat_map(tip => line([middle, tip], 0, 0))
  spiky = Figure {
    layers: [Layer { stick: :coat, style: :solid, shapes }],
    eye: middle,
    wobble: F32(wobble),
  }.placed(1, vec2(0, 0))

  // The hand may stray by up to a pixel and a half each way.
  drawn = spiky.draw(spiky.area() * 19 / 20)
  for tip in tips {
    expect drawn.grains.any(grain => (center_of(grain.spot) - tip).length() < 3)
  }
}

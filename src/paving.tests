import ./herd
import ./reader { from_feet }

test "the pavement ends at its edges" {
  floor = Paving()
  expect floor.color_at(vec2(0, 0)) is not none and floor.color_at(pavement_size - 0.1) is not none
  expect floor.color_at(vec2(-0.1, 5)) is none and floor.color_at(pavement_size) is none
}

test "every footprint is printed beside the route, in its own colour" {
  walker = Animal(herd.usual_herd(1)[0])
  footprints = walker.arrival().ledger.footprints
  length = F32(footprints.size) * 5.5
  var floor = Paving()
  floor.add_journey(walker, Route {
    drawn_at: vec2(80, 100),
    path: [vec2(100, 300), vec2(100 + length, 300)],
  })

  for at, footprint in footprints {
    color = walker.design.palette.on_card(Mark { stick: footprint.stick, pressure: :hard })
    corner = vec2(100 + F32(at) * 5.5 - 3, if at % 2 == 0 { 302 } else { 292 })
    for pixel in footprint.pixels {
      expect floor.color_at(corner + vec2(F32(pixel.x), F32(pixel.y))) == color
    }
  }
}

test "a pencil line is left around the original drawing, facing the way that it went" {
  walker = Animal(herd.usual_herd(1)[0])
  (middle, facing) = (each(F32(72), 500), each(F32(1), -1))
  var floor = Paving()
  floor.add_journey(walker, Route {
    drawn_at: vec2(middle, 100),
    path: [vec2(500, 300), vec2(500 + 400 * facing, 300)],
  })

  standing = walker.stages[0].frames[11]
  (edge, feet) = (standing.edge(), vec2(middle, 59))
  for grain in standing.grains {
    point = feet + from_feet(grain.spot) * vec2(facing, 1)
    expect (floor.color_at(point) == pencil) == edge.has(grain.spot)
  }
}

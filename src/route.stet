// The way that each animal takes across the pavement, from where it was drawn to under the bench.
import math { tau }
import random { Rng }
import shading { Vec2, vec2 }
import ./layout { Lane }
import ./street { shelter_high, shelter_low }

pub data Route {
  drawn_at: Vec2,    // the middle of the original drawing
  path: List<Vec2>,  // from the drawing's edge to the animal's place under the bench
}

// The drawings are spread along this line, which goes around the bench at a distance.
const drawing_line = [
  vec2(72, 470),
  vec2(68, 290),
  vec2(80, 105),
  vec2(290, 62),
  vec2(500, 60),
  vec2(700, 60),
  vec2(1050, 130),
]

const path_points = 200

// A point of the Bézier curve that has these control points.
fn on_curve(controls: [Vec2], share: F32) -> Vec2 {
  var points = copy controls
  while points.size > 1 {
    for at in 1..points.size { points[at - 1] = points[at - 1].mix(points[at], share) }
    points.truncate(points.size - 1)
  }

  points[0]
}

// The point that's this share of the way through a list of points, counting each gap the same.
fn among(points: [Vec2], share: F32) -> Vec2 {
  position = share * F32(points.size - 1)
  before = position.to_int_clamped(0, points.size - 2)
  points[before].mix(points[before + 1], position - F32(before))
}

// A route for each of `count` animals, in the order that they stand in under the bench.
pub fn plan(count: Int, edit rng: Rng) -> List<Route> {
  var routes = List<Route>()
  for at in 0..count {
    lane = Lane(at, count)
    nudge = vec2(F32(rng.between(-12, 12)), F32(rng.between(-10, 10)))
    place = vec2(
      shading.mix(shelter_low.x + 22, shelter_high.x - 22, lane.along_bench),
      shelter_low.y + 42 + F32(at % 2) * 16,
    )

    routes.push(match lane.track {
      :keeping_apart => keeping_apart(lane.along_bench, nudge, place, edit rng)
      :drawing_together(across_herd) => drawing_together(across_herd, nudge, place, edit rng)
    })
  }

  routes
}

// The tracks draw together in front of the bench, and part again to find room under it.
fn drawing_together(across_herd: F32, nudge: Vec2, place: Vec2, edit rng: Rng) -> Route {
  drawn_at = among(drawing_line, across_herd) + nudge
  gathering = vec2(660 + 250 * across_herd, 300 - 60 * across_herd)
  heading = vec2(shading.sign(gathering.x - drawn_at.x), across_herd * 0.9 - 0.25)
  start = drawn_at + vec2(heading.x * 46, -22)
  controls = [
    start,
    start + heading * (190 - 110 * across_herd),
    gathering,
    gathering + vec2(30, 90),
    place - vec2(0, 110),
    place,
  ]
  Route { drawn_at, path: evenly_spaced(wander(controls, 150, edit rng)) }
}

// Where a drawing is, and the two points that its route bends toward.
data Course { drawing: Vec2, first_bend: Vec2, last_bend: Vec2 }

// A herd of four takes these courses, and a smaller one goes between them. They're long enough, and
// far enough apart, that no stage covers any of another in the picture. model.tests checks that.
const courses = [
  Course { drawing: vec2(72, 530), first_bend: vec2(330, 550), last_bend: vec2(580, 380) },
  Course { drawing: vec2(68, 350), first_bend: vec2(330, 295), last_bend: vec2(715, 180) },
  Course { drawing: vec2(146, 125), first_bend: vec2(400, 140), last_bend: vec2(890, 100) },
  Course { drawing: vec2(530, 58), first_bend: vec2(860, 15), last_bend: vec2(1090, 120) },
]

fn keeping_apart(along_bench: F32, nudge: Vec2, place: Vec2, edit rng: Rng) -> Route {
  // This is 0 for a place where the first course ends, and 1 for one where the last does.
  (first, last) = (Lane(0, courses.size), Lane(courses.size - 1, courses.size))
  among_courses = (along_bench - first.along_bench) / (last.along_bench - first.along_bench)
  drawn_at = among(courses.map(course => course.drawing), among_courses) + nudge
  controls = [
    drawn_at + vec2(46, -22),
    among(courses.map(course => course.first_bend), among_courses),
    among(courses.map(course => course.last_bend), among_courses),
    place - vec2(0, 110),
    place,
  ]
  Route { drawn_at, path: evenly_spaced(wander(controls, 75, edit rng)) }
}

// Follows the curve loosely at first, and more directly as the rain gets nearer.
fn wander(controls: [Vec2], sway: F32, edit rng: Rng) -> List<Vec2> {
  (bends, phase) = (1.6 + F32(rng.float()) * 1.6, F32(rng.float()))
  List.filled_by(path_points, at => {
    share = F32(at) / (path_points - 1)
    sideways = (
      on_curve(controls, share + 0.01) - on_curve(controls, share - 0.01)
    ).normalize_or_zero().perpendicular()
    freedom = sway * share * (1 - share) * (1 - share)
    on_curve(controls, share) + sideways * freedom * shading.sin((share * bends + phase) * tau)
  })
}

// The same line, with its points equally far apart.
fn evenly_spaced(points: [Vec2]) -> List<Vec2> {
  var walked: List<F32> = [0]
  for at in 1..points.size {
    walked.push(walked[at - 1] + (points[at] - points[at - 1]).length())
  }

  var after = 1
  List.filled_by(points.size, at => {
    wanted = walked[walked.size - 1] * F32(at) / F32(points.size - 1)
    while after < points.size - 1 and walked[after] < wanted { after += 1 }
    points[after - 1].mix(
      points[after],
      (wanted - walked[after - 1]) / (walked[after] - walked[after - 1]),
    )
  })
}

// Where an animal is, this share of the way along its route.
pub fn Route.at(self, share: F32) -> Vec2 { among(@path, share) }

pub fn Route.heading(self, share: F32) -> Vec2 {
  (@at(share + 0.01) - @at(share - 0.01)).normalize() else panic("a route never stands still")
}

// One frame of an animal, as a list of chalk pixels.
//
// A sprite is drawn outward from its eye, a pixel at a time, until the chalk runs out. So whatever
// shape is asked for, it uses exactly the chalk it was given, and comes out in one piece.

pub const cell_width = 128
pub const cell_height = 96

// The lowest row that holds chalk. Feet stand on it.
pub const ground_row = 91

// A pixel of a cell, counted from the top left.
pub data Spot { x: Int, y: Int }

// An animal is drawn with two sticks: one for its coat, and one for trim such as manes and spots.
pub type Stick = coat | trim | white | pupil

// How hard the stick was pressed.
pub type Pressure = dust | faint | light | firm | hard

pub data Mark { stick: Stick, pressure: Pressure }
pub data Grain { spot: Spot, mark: Mark }

// What a shape asks of one pixel. Pixels are drawn in order of `distance`, which is negative inside
// the shape.
pub data Wish { distance: F32, mark: Mark }

// The eye is the same few pixels at every size. `spot` is the top left of its pupil.
pub data Eye { spot: Spot, is_looking_up: Bool = false }

// What an eye has at this offset from its spot: a pupil of 2 by 2, in a white that's 5 by 6 without
// its corners. To look up, the white drops by a pixel.
spec fn in_eye(eye: Eye, right: Int, down: Int) -> Stick? {
  if 0 <= right <= 1 and 0 <= down <= 1 { return :pupil }

  row = down + if eye.is_looking_up { 1 } else { 2 }
  is_corner = right.abs() == 2 and (row == 0 or row == 5)
  if right.abs() <= 2 and 0 <= row <= 5 and not is_corner { :white } else { none }
}

spec fn has_whole_eye(grains: [Grain], eye: Eye) -> Bool {
  every right in -2..=2 {
    every down in -2..=4 {
      if in_eye(eye, right, down) is some(stick) {
        any grain in grains {
          grain.spot.x == eye.spot.x + right
            and grain.spot.y == eye.spot.y + down
            and grain.mark == Mark { stick, pressure: :hard }
        }
      }
    }
  }
}

// Offsets from an eye's spot, in an order in which each shares a side with an earlier one.
const level_eye = eye_in_rows([0, 1, -1, 2], [-2, 3])
const raised_eye = eye_in_rows([0, 1, 2, 3], [-1, 4])

fn eye_in_rows(wide: [Int], narrow: [Int]) -> List<Grain> {
  spots = wide.flat_map(y => [0, 1, -1, 2, -2].map(x => Spot { x, y }))
    + narrow.flat_map(y => [0, 1, -1].map(x => Spot { x, y }))
  spots.map(spot => {
    stick: Stick = if 0 <= spot.x <= 1 and 0 <= spot.y <= 1 { :pupil } else { :white }
    Grain { spot, mark: Mark { stick, pressure: :hard } }
  })
}

pub const eye_size = 26

pub fn Eye.grains(self) -> List<Grain> {
  offsets = if @is_looking_up { raised_eye } else { level_eye }
  offsets.map(grain => Grain {
    ..grain,
    spot: Spot { x: @spot.x + grain.spot.x, y: @spot.y + grain.spot.y },
  })
}

pub type Sprite { pub readonly eye: Eye, pub readonly grains: List<Grain> }
  // It has its whole eye, and begins at the pupil.
  claim has_whole_eye(@grains, @eye)
  claim @grains.size > 0 and @grains[0].mark.stick == :pupil
  // It's in one piece: each grain shares a side with an earlier one, and so on back to the eye.
  claim every i in 1..@grains.size {
    any j in 0..i { touches(@grains[i].spot, @grains[j].spot) }
  }
  // No grain hides another, so each one is a pixel that can be seen.
  claim every i in 0..@grains.size {
    every j in 0..i { @grains[i].spot != @grains[j].spot }
  }
  // It stays off the edges of its cell, and out of the ground.
  claim every grain in @grains {
    0 < grain.spot.x < cell_width - 1 and 0 < grain.spot.y <= ground_row
  }

spec fn touches(a: Spot, b: Spot) -> Bool { (a.x - b.x).abs() + (a.y - b.y).abs() == 1 }

fn is_drawable(spot: Spot) -> Bool { 0 < spot.x < cell_width - 1 and 0 < spot.y <= ground_row }

type Side = left | right | above | below

fn Spot.beside(self, side: Side) -> Spot {
  match side {
    :left => Spot { x: @x - 1, y: @y }
    :right => Spot { x: @x + 1, y: @y }
    :above => Spot { x: @x, y: @y - 1 }
    :below => Spot { x: @x, y: @y + 1 }
  }
}

fn Spot.index(self) -> Int { @y * cell_width + @x }

// A pixel that could be drawn next. It lies on one side of the grain whose index is `parent`.
data Candidate { parent: Size, side: Side, wish: Wish }

fn is_nearer(a: Candidate, b: Candidate) -> Bool { a.wish.distance < b.wish.distance }

// Draws the whole eye, and around it the best likeness of a shape that the rest of the chalk can
// make.
pub fn draw(eye: Eye, chalk: Int, shape: fn(Spot) -> Wish) -> Sprite {
  require eye.grains().all(grain => is_drawable(grain.spot)), chalk >= eye_size
  claim result.grains.size == chalk

  var grains = eye.grains()
  var is_reached = List.filled(cell_width * cell_height, false), candidates = Heap<Candidate>()

  // The search starts at the pupil and crosses the eye, though that's drawn already. Its order
  // settles ties, so starting anywhere else would move a few pixels in some seeds' pictures.
  is_reached[eye.spot.index()] = true
  offer_neighbours(edit candidates, grains, 0, is_reached, shape)
  while grains.size < chalk {
    invariant eye.grains().is_prefix_of(grains)
    invariant every at, grain in grains {
      is_drawable(grain.spot) and (at < eye_size or is_reached[grain.spot.index()])
    }

    next = candidates.pop(is_nearer) else panic("an animal has more chalk than its cell can hold")
    spot = grains[next.parent].spot.beside(next.side)
    if not is_drawable(spot) or is_reached[spot.index()] { continue }

    is_reached[spot.index()] = true
    at = find_in_eye(grains, spot) else grains.size
    if at == grains.size { grains.push(Grain { spot, mark: next.wish.mark }) }
    offer_neighbours(edit candidates, grains, at, is_reached, shape)
  }

  Sprite { eye, grains }
}

fn find_in_eye(grains: [Grain], spot: Spot) -> Size? {
  grains[..eye_size].find_where(grain => grain.spot == spot)
}

fn offer_neighbours(
  edit candidates: Heap<Candidate>,
  grains: [Grain],
  parent: Size,
  is_reached: [Bool],
  shape: fn(Spot) -> Wish,
) {
  for side in Side.all {
    neighbour = grains[parent].spot.beside(side)
    if is_reached[neighbour.index()] { continue }

    var wish = shape(neighbour)
    if find_in_eye(grains, neighbour) is not none { wish.distance = -F32.infinity() }
    candidates.push(Candidate { parent, side, wish }, is_nearer)
  }
}

// The pixels that have background on at least one side.
pub fn Sprite.edge(self) -> Set<Spot> {
  spots = Set.of(@grains.map(grain => grain.spot))
  spots.filter(spot => Side.all.any(side => not spots.has(spot.beside(side))))
}

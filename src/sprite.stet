// One frame of an animal, as a list of chalk pixels.
//
// A sprite is drawn outward from its eye, a pixel at a time, until the chalk runs out. So whatever
// shape is asked for, it uses exactly the chalk it was given, and comes out in one piece.

pub const cell_width = 128
pub const cell_height = 96

// The lowest row that holds chalk. Feet stand on it.
pub const ground_row = 91

// A pixel of a cell, counted from the top left.
pub data Spot { x: Int, y: Int }

// An animal is drawn with two sticks: one for its coat, and one for trim such as manes and spots.
pub type Stick = coat | trim | white | pupil

// How hard the stick was pressed.
pub type Pressure = dust | faint | light | firm | hard

pub data Mark { stick: Stick, pressure: Pressure }
pub data Grain { spot: Spot, mark: Mark }

// What a shape asks of one pixel. Pixels are drawn in order of `distance`, which is negative inside
// the shape.
pub data Wish { distance: F32, mark: Mark }

pub type Sprite { pub readonly grains: List<Grain> }
  // It has an eye.
  claim @grains.size > 0 and @grains[0].mark.stick == :pupil
  // It's in one piece: each grain shares a side with an earlier one, and so on back to the eye.
  claim every i in 1..@grains.size {
    any j in 0..i { touches(@grains[i].spot, @grains[j].spot) }
  }
  // No grain hides another, so each one is a pixel that can be seen.
  claim every i in 0..@grains.size {
    every j in 0..i { @grains[i].spot != @grains[j].spot }
  }
  // It stays off the edges of its cell, and out of the ground.
  claim every grain in @grains {
    0 < grain.spot.x < cell_width - 1 and 0 < grain.spot.y <= ground_row
  }

spec fn touches(a: Spot, b: Spot) -> Bool { (a.x - b.x).abs() + (a.y - b.y).abs() == 1 }

pub fn is_drawable(spot: Spot) -> Bool { 0 < spot.x < cell_width - 1 and 0 < spot.y <= ground_row }

type Side = left | right | above | below

fn Spot.beside(self, side: Side) -> Spot {
  match side {
    :left => Spot { x: @x - 1, y: @y }
    :right => Spot { x: @x + 1, y: @y }
    :above => Spot { x: @x, y: @y - 1 }
    :below => Spot { x: @x, y: @y + 1 }
  }
}

fn Spot.index(self) -> Int { @y * cell_width + @x }

// A pixel that could be drawn next. It lies on one side of the grain whose index is `parent`.
data Candidate { parent: Size, side: Side, wish: Wish }

fn is_nearer(a: Candidate, b: Candidate) -> Bool { a.wish.distance < b.wish.distance }

// Draws the best likeness of a shape that exactly `chalk` pixels can make.
pub fn draw(eye: Spot, chalk: Int, shape: fn(Spot) -> Wish) -> Sprite {
  require is_drawable(eye), chalk > 0
  claim result.grains.size == chalk

  var grains: List<Grain> = [Grain { spot: eye, mark: Mark { stick: :pupil, pressure: :hard } }]
  var is_drawn = List.filled(cell_width * cell_height, false), candidates = Heap<Candidate>()
  is_drawn[eye.index()] = true
  offer_neighbours(edit candidates, 0, eye, is_drawn, shape)
  while grains.size < chalk {
    invariant every grain in grains { is_drawable(grain.spot) and is_drawn[grain.spot.index()] }

    next = candidates.pop(is_nearer) else panic("an animal has more chalk than its cell can hold")
    spot = grains[next.parent].spot.beside(next.side)
    if not is_drawable(spot) or is_drawn[spot.index()] { continue }

    is_drawn[spot.index()] = true
    offer_neighbours(edit candidates, grains.size, spot, is_drawn, shape)
    grains.push(Grain { spot, mark: next.wish.mark })
  }

  Sprite { grains }
}

fn offer_neighbours(
  edit candidates: Heap<Candidate>,
  parent: Size,
  spot: Spot,
  is_drawn: [Bool],
  shape: fn(Spot) -> Wish,
) {
  for side in Side.all {
    neighbour = spot.beside(side)
    if not is_drawn[neighbour.index()] {
      candidates.push(Candidate { parent, side, wish: shape(neighbour) }, is_nearer)
    }
  }
}

// The pixels that have background on at least one side.
pub fn Sprite.edge(self) -> Set<Spot> {
  spots = Set.of(@grains.map(grain => grain.spot))
  spots.filter(spot => Side.all.any(side => not spots.has(spot.beside(side))))
}

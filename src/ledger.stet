// The account of an animal's chalk: what it started with, what it has left, and each footprint.
import ./anatomy { Feet }
import ./sprite { Spot, Stick }

// A footprint's pixels are within a square of this side. Its toes point right.
pub const footprint_side = 7

pub type Footprint { pub readonly stick: Stick, pub readonly pixels: List<Spot> }
  // It stays in its square, and no pixel is paid for twice.
  claim every pixel in @pixels {
    0 <= pixel.x < footprint_side and 0 <= pixel.y < footprint_side
  }
  claim every i in 0..@pixels.size {
    every j in 0..i { @pixels[i] != @pixels[j] }
  }

table sole(feet: Feet) -> Str {
  :stumps => "....... .####.# #####.. #####.# #####.. .####.# ......."
  :hooves => ".#####. ####### #####.. ....... #####.. ####### .#####."
  :paws   => "....##. .##.... ####... ####.## ####... .##.... ....##."
  :webs   => "....##. ...##.. ..##... ####### ..##... ...##.. ....##."
}

pub fn Footprint.of(feet: Feet, stick: Stick) -> Footprint {
  rows = sole(feet).words().list()
  var pixels = List<Spot>()
  for y in 0..footprint_side {
    for x in 0..footprint_side {
      invariant every pixel in pixels { pixel.y < y or (pixel.y == y and pixel.x < x) }

      if rows[y][x] == '#' { pixels.push(Spot { x, y }) }
    }
  }

  Footprint { stick, pixels }
}

pub type Ledger {
  pub readonly start: Int,
  pub readonly left: Int,
  pub readonly footprints: List<Footprint>,
}
  // An animal's chalk plus its footprints always equals what it started with.
  claim @left + @footprints.sum(footprint => footprint.pixels.size) == @start
  // No footprint is free, and nobody walks until there's nothing left of them.
  claim every footprint in @footprints { footprint.pixels.size > 0 }
  claim @left > 0

pub fn Ledger.new(start: Int) -> Ledger {
  require start > 0
  claim result.start == start and result.left == start and result.footprints.is_empty()

  Ledger { start, left: start, footprints: [] }
}

// Takes one step, and then as many more as leave at least `down_to` pixels.
pub fn Ledger.walk(edit self, footprint: Footprint, down_to: Int) {
  require 0 < footprint.pixels.size < @left, down_to > 0
  claim @start == old @start and @left < old @left
  claim (old @footprints).is_prefix_of(@footprints)

  @step(footprint)
  while @left - footprint.pixels.size >= down_to { @step(footprint) }
}

fn Ledger.step(edit self, footprint: Footprint) {
  require 0 < footprint.pixels.size < @left

  @left -= footprint.pixels.size
  @footprints.push(footprint)
}

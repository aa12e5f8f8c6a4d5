// The account of an animal's chalk: what it started with, what it has left, and each footprint.
import ./anatomy { Feet }
import ./sprite { Spot, Stick }

// A footprint's pixels are within a square of this side. Its toes point right.
pub const footprint_side = 7

pub data Footprint { stick: Stick, pixels: List<Spot> }

table sole(feet: Feet) -> Str {
  :stumps => "....... .####.# #####.. #####.# #####.. .####.# ......."
  :hooves => ".#####. ####### #####.. ....... #####.. ####### .#####."
  :paws   => "....##. .##.... ####... ####.## ####... .##.... ....##."
  :webs   => "....##. ...##.. ..##... ####### ..##... ...##.. ....##."
}

pub fn Footprint.of(feet: Feet, stick: Stick) -> Footprint {
  var pixels = List<Spot>()
  for y, row in sole(feet).words().list() {
    for x, byte in row.bytes {
      if byte == '#' { pixels.push(Spot { x, y }) }
    }
  }

  Footprint { stick, pixels }
}

pub type Ledger {
  pub readonly start: Int,
  pub readonly left: Int,
  pub readonly footprints: List<Footprint>,
}
  // An animal's chalk plus its footprints always equals what it started with.
  claim @left + @footprints.sum(footprint => footprint.pixels.size) == @start
  // No footprint is free, and nobody walks until there's nothing left of them.
  claim every footprint in @footprints { footprint.pixels.size > 0 }
  claim @left > 0

pub fn Ledger.new(start: Int) -> Ledger {
  require start > 0
  claim result.start == start and result.left == start and result.footprints.is_empty()

  Ledger { start, left: start, footprints: [] }
}

// Takes one step, and then as many more as leave at least `down_to` pixels.
pub fn Ledger.walk(edit self, footprint: Footprint, down_to: Int) {
  require 0 < footprint.pixels.size < @left, down_to > 0
  claim @start == old @start and @left < old @left

  @step(footprint)
  while @left - footprint.pixels.size >= down_to { @step(footprint) }
}

fn Ledger.step(edit self, footprint: Footprint) {
  require 0 < footprint.pixels.size < @left

  @left -= footprint.pixels.size
  @footprints.push(footprint)
}

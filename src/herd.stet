// Invents a herd from a seed.
import parallel
import random
import ./animal { Animal, Design }
import ./hand { Hand }
import ./palette { Chalk, Palette }
import ./species { Species }

pub const smallest = 5
pub const largest = 7

// No two animals share a species or a coat, so their tracks can be told apart.
pub fn designs(seed: Int) -> List<Design> {
  var rng = random.new(seed), herd = List<Design>()
  size = rng.between(smallest, largest)
  coats = rng.sample(Chalk.all, size)
  for at, species in rng.sample(Species.all, size) {
    fates = species.fates()
    fate = fates[rng.below(fates.size)]

    // Neighbours on the colour wheel are too alike to make a trim.
    trim = Chalk.all[(Int(coats[at]) + rng.between(2, Chalk.all.size - 2)) % Chalk.all.size]
    palette = Palette { coat: coats[at], trim }
    herd.push(Design { species, fate, hand: Hand.invent(edit rng), palette })
  }

  herd
}

pub fn invent(seed: Int) -> List<Animal> { parallel.map(designs(seed), design => Animal(design)) }

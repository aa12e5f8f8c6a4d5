// Invents a herd from a seed: its usual one, or one that was chosen.
import parallel
import random { Rng }
import ./animal { Animal, Design }
import ./choice { Choice, Entry }
import ./coats { Request, give_out }
import ./hand { Hand }
import ./layout { largest_herd }
import ./palette { Chalk, Palette }
import ./species { Species }
import ./streams

const smallest_usual_herd = 5

// No two animals share a species, which names their sheets, or a coat, which tells their tracks
// apart.
spec fn are_all_different(herd: [Design]) -> Bool {
  every i in 0..herd.size {
    every j in 0..i {
      herd[i].species != herd[j].species and herd[i].palette.coat != herd[j].palette.coat
    }
  }
}

// The herd that a seed gives when there's no list.
pub fn usual_herd(seed: Int) -> List<Design> {
  claim 5 <= result.size <= 7
  claim are_all_different(result)

  var rng = streams.start(seed, :usual_herd), herd = List<Design>()
  size = rng.between(smallest_usual_herd, largest_herd)
  coats = rng.sample(Chalk.all, size)
  kinds = rng.sample(Species.all, size)
  for at, species in kinds {
    invariant herd.size == at
    invariant every i in 0..at {
      herd[i].species == kinds[i] and herd[i].palette.coat == coats[i]
    }

    herd.push(random_design(species, coats[at], edit rng))
  }

  herd
}

// Picks the rest of an animal: its ending, its trim and the hand that drew it.
fn random_design(species: Species, coat: Chalk, edit rng: Rng) -> Design {
  claim result.species == species and result.palette.coat == coat

  endings = species.endings()
  ending = endings[rng.below(endings.size)]

  // Neighbours on the colour wheel are too alike to make a trim.
  trim = coat.turned(rng.between(2, Chalk.all.size - 2))
  Design { species, ending, hand: Hand.invent(edit rng), palette: Palette { coat, trim } }
}

// The seed's one animal of this species, which is that of its usual herd if the herd has one.
fn seeds_own(seed: Int, species: Species) -> Design {
  claim result.species == species
  claim every usual in usual_herd(seed) {
    if usual.species == species { identical(result, usual) }
  }

  if usual_herd(seed).first_where(usual => usual.species == species) is some(usual) { return usual }

  var rng = streams.start(seed, :absentee(species))
  coat = Chalk.all[rng.below(Chalk.all.size)]
  random_design(species, coat, edit rng)
}

// An entry's animal with any ending that it names, but still in its own colours.
fn entry_in_own_colors(seed: Int, entry: Entry) -> Design {
  own = seeds_own(entry.seed else seed, entry.species)
  Design { ..own, ending: entry.ending else own.ending }
}

spec fn trim_gap(palette: Palette) -> Int { (Int(palette.trim) - Int(palette.coat)).floor_mod(8) }

// `own` is the animal of the entry's seed and species. Nothing else of the herd appears here, and
// only the coat is left open, so an animal can't depend on its company in any other way.
spec fn is_as_asked(design: Design, entry: Entry, own: Design) -> Bool {
  design.species == entry.species
    and identical(design.ending, entry.ending else own.ending)
    and identical(design.hand, own.hand)
    and (entry.coat is none or entry.coat == design.palette.coat)
    and trim_gap(design.palette) == trim_gap(own.palette)
}

spec fn lists_just_the_species(chosen: Choice, herd: [Design]) -> Bool {
  chosen.entries.size == herd.size
    and every at, entry in chosen.entries { identical(entry, Entry { species: herd[at].species }) }
}

// An animal for each entry, with the coats shared out among them.
fn chosen_herd(seed: Int, chosen: Choice) -> List<Design> {
  claim result.size == chosen.entries.size
  claim every at, entry in chosen.entries {
    is_as_asked(result[at], entry, seeds_own(entry.seed else seed, entry.species))
  }

  claim are_all_different(result)

  // Listing just the usual herd's species, in their usual order, gives that very herd.
  claim if lists_just_the_species(chosen, usual_herd(seed)) {
    every at, usual in usual_herd(seed) { identical(result[at], usual) }
  }

  wanted = chosen.entries.map(entry => entry_in_own_colors(seed, entry))
  given = give_out(List.filled_by(wanted.size, at => {
    Request { named: chosen.entries[at].coat, own: wanted[at].palette.coat }
  }))

  List.filled_by(wanted.size, at => {
    Design { ..wanted[at], palette: wanted[at].palette.with_coat(given[at]) }
  })
}

// The chosen herd, or else the usual one, with every animal's walk drawn.
pub fn invent(seed: Int, chosen: Choice? = none) -> List<Animal> uses nothing {
  claim if chosen is none { 5 <= result.size <= 7 }
  claim if chosen is some(list) {
    result.size == list.entries.size and every at, entry in list.entries {
      is_as_asked(result[at].design, entry, seeds_own(entry.seed else seed, entry.species))
    }
  }

  claim are_all_different(result.map(animal => animal.design))

  herd = if chosen is some(list) { chosen_herd(seed, list) } else { usual_herd(seed) }
  parallel.map(herd, design => Animal(design))
}

// The list that chooses a herd, such as "giraffe:duck:yellow,horse,lion:41".
import ./layout { largest_herd }
import ./palette { Chalk }
import ./species { Ending, Species }

pub data Entry { species: Species, ending: Ending? = none, coat: Chalk? = none, seed: Int? = none }

pub type Choice { pub readonly entries: List<Entry> }
  claim 1 <= @entries.size <= 7
  claim names_nothing_twice(@entries)

spec fn names_nothing_twice(entries: [Entry]) -> Bool {
  every i in 0..entries.size {
    every j in 0..i {
      entries[i].species != entries[j].species
        and (entries[i].coat is none or entries[i].coat != entries[j].coat)
    }
  }
}

pub data Refusal { message: Text }

pub fn Choice.parse(list: Str) -> Choice {
  if list.is_empty() { fail Refusal { message: "the list is empty" } }

  texts = list.split(',').list()
  if texts.size > largest_herd {
    fail Refusal { message: "the list has {texts.size} entries, and can't have more than seven" }
  }

  var entries = List<Entry>()
  for at, text in texts {
    if text.is_empty() { fail Refusal { message: "entry {at + 1} is empty" } }

    entry = parse_entry(text)
    if entries.any(earlier => earlier.species == entry.species) {
      fail Refusal { message: "the species {entry.species.name} is named twice" }
    }

    if entry.coat is some(coat) and entries.any(earlier => earlier.coat == coat) {
      fail Refusal { message: "the coat {coat.name} is named twice" }
    }

    entries.push(entry)
  }

  Choice { entries }
}

fn parse_entry(text: Str) -> Entry {
  words = text.split(':').list()
  if words.has("") { fail Refusal { message: "\"{text}\" has an empty part" } }

  species = Species.from_name(words[0]) else fail not_a_species(words[0])
  var entry = Entry { species }
  for word in words[1..] {
    if species.endings().first_where(ending => ending.word == word) is some(ending) {
      if entry.ending is not none { fail Refusal { message: "\"{text}\" has two endings" } }
      entry.ending = ending
    } else if Chalk.from_name(word) is some(coat) {
      if entry.coat is not none { fail Refusal { message: "\"{text}\" has two coats" } }
      entry.coat = coat
    } else if word.to_int() is some(seed) {
      if entry.seed is not none { fail Refusal { message: "\"{text}\" has two seeds" } }
      entry.seed = seed
    } else {
      fail not_a_part_of(species, word)
    }
  }

  entry
}

fn not_a_species(word: Str) -> Refusal {
  names = Species.all.map(species => species.name).join(", ")
  Refusal { message: "\"{word}\" isn't a species. An entry begins with one of {names}" }
}

fn not_a_part_of(species: Species, word: Str) -> Refusal {
  Refusal {
    message: "\"{word}\" can't follow {species.name}. "
      + "Give an ending ({species.ending_words().join(", ")}), a coat ({coat_names()}) "
      + "or a seed (a whole number from {Int.min_value()} to {Int.max_value()})",
  }
}

fn coat_names() -> Text { Chalk.all.map(coat => coat.name).join(", ") }

// Every word that a list can have.
pub fn menu() -> Text {
  lines = Species.all.map(species => "{species.name}: {species.ending_words().join(", ")}")
  "{lines.join("\n")}\ncoats: {coat_names()}"
}

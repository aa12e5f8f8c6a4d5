import random

fn refusal_of(list: Str) -> Text {
  _ = Choice.parse(list) catch refusal { return refusal.message }
  panic("the list was accepted")
}

test "an entry's parts are each optional, and may come in any order" (
  species: Species,
  has_ending: Bool,
  coat: Chalk?,
  seed: Int?,
  order: Int,
) {
  var rng = random.new(order), parts = List<Text>()
  ending = if has_ending { rng.choice(species.endings()) } else { none }
  if ending is some(named) { parts.push(":{named.word}") }
  if coat is some(named) { parts.push(":{named.name}") }
  if seed is some(named) { parts.push(":{named}") }
  rng.shuffle(edit parts)
  expect Choice.parse(species.name + parts.join("")).entries
    == [Entry { species, ending, coat, seed }]
}

test "an entry's seed may be any that SEED may be" {
  (word, seed) = each(
    ("-9223372036854775808", Int.min_value()),
    ("9223372036854775807", Int.max_value()),
    ("+5", 5),
    ("007", 7),
    ("-0", 0),
  )
  expect Choice.parse("lion:{word}").entries == [Entry { species: :lion, seed }]
}

test "seven entries keep their order, and may share a seed" {
  entries = Choice.parse("stag:1,camel:1,lion,unicorn,horse,giraffe,peacock").entries
  expect entries.map(entry => entry.species)
    == [:stag, :camel, :lion, :unicorn, :horse, :giraffe, :peacock]
}

test "a refusal names what's wrong" {
  (list, message) = each(
    ("", "the list is empty"),
    (",", "entry 1 is empty"),
    ("horse,", "entry 2 is empty"),
    ("horse,,lion", "entry 2 is empty"),
    ("horse:", `"horse:" has an empty part`),
    (":red", `":red" has an empty part`),
    ("horse::red", `"horse::red" has an empty part`),
    ("horse,lion,horse:13", "the species horse is named twice"),
    ("horse:violet,stag,lion:violet", "the coat violet is named twice"),
    ("horse:goose:dachshund", `"horse:goose:dachshund" has two endings`),
    ("horse:goose:goose", `"horse:goose:goose" has two endings`),
    ("horse:red:1:blue", `"horse:red:1:blue" has two coats`),
    ("horse:red:red", `"horse:red:red" has two coats`),
    ("horse:0:red:0", `"horse:0:red:0" has two seeds`),
    (
      "elephant,giraffe,horse,lion,crocodile,stegosaurus,camel,stag",
      "the list has 8 entries, and can't have more than seven",
    ),
  )
  expect refusal_of(list) == message
}

test "a wrong first word is answered with the species" {
  word = each("zebra", "Horse", " horse", "duck", "red", "41")
  message = refusal_of("lion,{word}:blue")
  expect message.starts_with("\"{word}\" isn't a species")
  expect Species.all.all(species => message.contains(species.name))
}

test "a wrong later word is answered with that species' endings, the coats and the seeds" {
  word = each("duck", "lion", "Red", "Goose", "1.5", "-", "9223372036854775808", "é")
  expect refusal_of("horse:{word}")
    == "\"{word}\" can't follow horse. Give an ending (dachshund, goose), "
      + "a coat (pink, red, orange, yellow, green, mint, blue, violet) "
      + "or a seed (a whole number from -9223372036854775808 to 9223372036854775807)"
}

// The animals that children draw, what each gives up on the way, and what it then passes for.
import shading { vec2 }
import ./anatomy { Anatomy }

pub table Species | title: Str {
  elephant        | "Elephant"
  giraffe         | "Giraffe"
  horse           | "Horse"
  lion            | "Lion"
  crocodile       | "Crocodile"
  stegosaurus     | "Stegosaurus"
  camel           | "Camel"
  stag            | "Stag"
  peacock         | "Peacock"
  unicorn         | "Unicorn"
}

pub data Sacrifice { what: Text, after: Anatomy }

// What a species gives up on its way, in order, and what it then arrives as.
pub data Ending {
  whole: Anatomy,
  sacrifices: List<Sacrifice> = [],
  word: Text = "",  // what it passes for, in one word
  passes_for: Text = "",
  status: Text = "",  // what the architect would call the change
}

fn Ending.gives_up(self, what: Str, change: fn(Anatomy) -> Anatomy) -> Ending {
  after = change(@sacrifices.last()?.after else @whole)
  Ending { ..self, sacrifices: @sacrifices + [Sacrifice { what, after }] }
}

fn Ending.continues_as(self, word: Str, passes_for: Str, status: Str) -> Ending {
  Ending { ..self, word, passes_for, status }
}

pub fn Species.endings(self) -> List<Ending> {
  match self {
    :elephant => elephant()
    :giraffe => giraffe()
    :horse => horse()
    :lion => lion()
    :crocodile => crocodile()
    :stegosaurus => stegosaurus()
    :camel => camel()
    :stag => stag()
    :peacock => peacock()
    :unicorn => unicorn()
  }
}

// In alphabetical order. The endings can't be in that order, since a seed picks one by position.
pub fn Species.ending_words(self) -> List<Text> { @endings().map(ending => ending.word).sorted() }

fn elephant() -> List<Ending> {
  whole = Anatomy {
    body: vec2(23, 17),
    leg_length: 16,
    leg_width: 3.5,
    neck_length: 14,
    neck_angle: 35,
    neck_width: 8,
    head: 12.5,
    face: :trunk,
    ears: :fans,
    tail: :tuft,
  }

  pig = Ending { whole }
    .gives_up("its ears", it => Anatomy { ..it, ears: :pricked, head: 11 })
    .gives_up("its trunk", it => Anatomy { ..it, face: :snout, neck_length: 11 })
    .gives_up("its height", it => Anatomy { ..it, leg_length: 8, leg_width: 2.6, feet: :hooves })
    .gives_up("its gravitas", it => Anatomy {
      ..it,
      body: vec2(19, 13),
      head: 10,
      neck_length: 9,
      neck_angle: 20,
      tail: :curl,
    })

  [pig.continues_as("pig", "a serviceable pig", "abridged")]
}

fn giraffe() -> List<Ending> {
  whole = Anatomy {
    body: vec2(17, 10),
    leg_length: 24,
    leg_width: 2,
    feet: :hooves,
    neck_length: 36,
    neck_angle: 70,
    neck_width: 4.2,
    head: 6.5,
    face: :muzzle(1.3),
    horns: :knobs,
    tail: :tuft,
    markings: :spots,
  }

  shorter = Ending { whole }.gives_up("half its neck", it => Anatomy { ..it, neck_length: 21 })
  duck = shorter
    .gives_up("its horns and spots", it => Anatomy {
      ..it,
      horns: none,
      markings: none,
      tail: :perky,
      body: vec2(15, 10),
    })
    .gives_up("two legs", it => Anatomy { ..it, legs: :two, leg_length: 21, back: :wing })
    .gives_up("the high ground", it => Anatomy {
      ..it,
      leg_length: 7,
      leg_width: 1.3,
      feet: :webs,
      neck_length: 15,
      neck_angle: 80,
      head: 7.5,
      face: :bill,
    })

  goat = shorter
    .gives_up("its spots", it => Anatomy { ..it, markings: none, tail: :perky, body: vec2(15, 9) })
    .gives_up("its knees", it => Anatomy { ..it, leg_length: 13 })
    .gives_up("the view", it => Anatomy {
      ..it,
      neck_length: 13,
      neck_angle: 55,
      horns: :swept,
      face: :muzzle(1),
      ears: :floppy,
    })

  [
    duck.continues_as("duck", "a sort of duck", "lowered"),
    goat.continues_as("goat", "a plausible goat", "amended"),
  ]
}

fn horse() -> List<Ending> {
  whole = Anatomy {
    body: vec2(21, 11.5),
    leg_length: 23,
    leg_width: 2.4,
    feet: :hooves,
    neck_length: 23,
    neck_angle: 58,
    neck_width: 5.4,
    head: 7.5,
    face: :muzzle(1.45),
    ears: :pricked,
    mane: :crest,
    tail: :flowing,
  }

  plain = Ending { whole }
    .gives_up("its mane", it => Anatomy { ..it, mane: none })
    .gives_up("most of its tail", it => Anatomy { ..it, tail: :upright })
  dachshund = plain
    .gives_up("its neck", it => Anatomy {
      ..it,
      neck_length: 14,
      neck_angle: 48,
      neck_width: 4.5,
      body: vec2(21, 9.5),
      ears: :floppy,
    })
    .gives_up("nearly all its legs", it => Anatomy {
      ..it,
      leg_length: 6,
      leg_width: 2,
      feet: :paws,
      body: vec2(22, 7.5),
    })

  goose = plain
    .gives_up("its front legs", it => Anatomy {
      ..it,
      legs: :two,
      body: vec2(16, 11),
      tail: :perky,
      neck_angle: 70,
    })
    .gives_up("its good nature", it => Anatomy {
      ..it,
      leg_length: 9,
      leg_width: 1.3,
      feet: :webs,
      neck_width: 3,
      neck_angle: 80,
      head: 6.5,
      face: :bill,
      ears: none,
      back: :wing,
    })

  [
    dachshund.continues_as("dachshund", "a dachshund, broadly", "revised"),
    goose.continues_as("goose", "a working goose", "reconsidered"),
  ]
}

fn lion() -> List<Ending> {
  whole = Anatomy {
    body: vec2(22, 12),
    leg_length: 16,
    leg_width: 3,
    feet: :paws,
    neck_length: 15,
    neck_angle: 50,
    neck_width: 6,
    head: 10.5,
    face: :whiskers,
    mane: :ruff,
    tail: :tuft,
  }

  shorn = Ending { whole }
    .gives_up("its mane", it => Anatomy { ..it, mane: none, ears: :round })
    .gives_up("its shoulders", it => Anatomy {
      ..it,
      body: vec2(19, 10),
      leg_width: 2.3,
      neck_width: 4.5,
      neck_length: 13,
    })

  cat = shorn
    .gives_up("its tassel", it => Anatomy { ..it, tail: :upright, leg_length: 13, head: 9.5 })
    .gives_up("its kingdom", it => Anatomy {
      ..it,
      body: vec2(15, 8.5),
      leg_length: 10,
      leg_width: 1.9,
      ears: :pricked,
      markings: :stripes,
    })

  mouse = shorn
    .gives_up("its stride", it => Anatomy {
      ..it,
      leg_length: 8,
      leg_width: 1.7,
      neck_length: 10,
      neck_angle: 30,
      tail: :upright,
    })
    .gives_up("its roar", it => Anatomy {
      ..it,
      body: vec2(13, 9),
      leg_length: 5,
      leg_width: 1.2,
      neck_length: 7,
      head: 7.5,
      face: :pointed,
    })

  [
    cat.continues_as("cat", "somebody's cat", "domestic scale"),
    mouse.continues_as("mouse", "a confident mouse", "not to scale"),
  ]
}

fn crocodile() -> List<Ending> {
  whole = Anatomy {
    body: vec2(21, 10),
    leg_length: 8,
    leg_width: 2.6,
    feet: :paws,
    neck_length: 12,
    neck_angle: 20,
    neck_width: 6,
    head: 8,
    face: :jaws(2.9),
    tail: :heavy(1),
    back: :bristles,
  }

  newt = Ending { whole }
    .gives_up("its ridges", it => Anatomy { ..it, back: none })
    .gives_up("half its smile", it => Anatomy { ..it, face: :jaws(1.9), body: vec2(19, 9) })
    .gives_up("its teeth", it => Anatomy { ..it, face: :grin, markings: :spots })
    .gives_up("its menace", it => Anatomy {
      ..it,
      body: vec2(17, 6),
      leg_length: 6,
      leg_width: 1.4,
      feet: :webs,
      neck_width: 3.6,
      head: 7,
    })

  hedgehog = Ending { whole }
    .gives_up("half its tail", it => Anatomy { ..it, tail: :heavy(0.55) })
    .gives_up("half its smile", it => Anatomy { ..it, face: :jaws(1.9), body: vec2(19, 10) })
    .gives_up("the other half of each", it => Anatomy { ..it, tail: none, face: :pointed })
    .gives_up("its reputation", it => Anatomy {
      ..it,
      body: vec2(13, 11),
      leg_length: 4.5,
      leg_width: 1.5,
      neck_length: 6,
      neck_angle: -25,
      head: 7,
    })

  [
    newt.continues_as("newt", "a newt, technically", "simplified"),
    hedgehog.continues_as("hedgehog", "a passable hedgehog", "made safe"),
  ]
}

fn stegosaurus() -> List<Ending> {
  whole = Anatomy {
    body: vec2(22, 15),
    leg_length: 12,
    leg_width: 3.2,
    neck_length: 18,
    neck_angle: 8,
    neck_width: 4.8,
    head: 7,
    face: :muzzle(0.8),
    tail: :heavy(0.95),
    back: :plates,
  }

  tortoise = Ending { whole }
    .gives_up("its plates", it => Anatomy { ..it, back: :bristles })
    .gives_up("its tail", it => Anatomy { ..it, tail: :heavy(0.35), body: vec2(21, 14) })
    .gives_up("the last of its spikes", it => Anatomy {
      ..it,
      back: none,
      leg_length: 9,
      leg_width: 3,
    })
    .gives_up("the Jurassic", it => Anatomy {
      ..it,
      body: vec2(17, 11),
      back: :shell,
      leg_length: 6,
      neck_length: 15,
      neck_width: 3.4,
      face: :smile,
    })

  [tortoise.continues_as("tortoise", "a competent tortoise", "modernised")]
}

fn camel() -> List<Ending> {
  whole = Anatomy {
    body: vec2(21, 12),
    leg_length: 25,
    leg_width: 2.2,
    feet: :hooves,
    neck_length: 26,
    neck_angle: 48,
    neck_width: 4.2,
    head: 7,
    face: :muzzle(1.25),
    ears: :round,
    tail: :tuft,
    back: :humps,
  }

  sheep = Ending { whole }
    .gives_up("a hump", it => Anatomy { ..it, back: :hump, body: vec2(19, 11.5) })
    .gives_up("the other hump", it => Anatomy { ..it, back: none, neck_angle: 70, ears: :pricked })
    .gives_up("its long legs", it => Anatomy { ..it, leg_length: 13, leg_width: 1.8, tail: :puff })
    .gives_up("its hauteur", it => Anatomy {
      ..it,
      body: vec2(15, 11),
      back: :wool,
      tail: none,
      leg_length: 10,
      leg_width: 1.5,
      neck_length: 11,
      neck_angle: 30,
      face: :muzzle(0.9),
      ears: :floppy,
    })

  [sheep.continues_as("sheep", "a sheep, near enough", "levelled")]
}

fn stag() -> List<Ending> {
  whole = Anatomy {
    body: vec2(19, 11),
    leg_length: 22,
    leg_width: 2,
    feet: :hooves,
    neck_length: 19,
    neck_angle: 62,
    neck_width: 4.8,
    head: 7.5,
    face: :muzzle(1.15),
    horns: :antlers,
    tail: :puff,
  }

  rabbit = Ending { whole }
    .gives_up("its antlers", it => Anatomy { ..it, horns: none, ears: :long })
    .gives_up("its neck", it => Anatomy { ..it, neck_length: 12, body: vec2(17, 11) })
    .gives_up("its legs, mostly", it => Anatomy { ..it, leg_length: 9, feet: :paws })
    .gives_up("the glen", it => Anatomy {
      ..it,
      body: vec2(12, 10),
      leg_length: 4.5,
      neck_length: 10,
      head: 8,
      face: :whiskers,
    })

  [rabbit.continues_as("rabbit", "an adequate rabbit", "reduced")]
}

fn peacock() -> List<Ending> {
  whole = Anatomy {
    body: vec2(15, 11),
    legs: :two,
    leg_length: 16,
    leg_width: 1.3,
    feet: :webs,
    neck_length: 25,
    neck_angle: 72,
    neck_width: 3.6,
    head: 6.5,
    face: :beak,
    horns: :plumes,
    tail: :fan(3.7),
    back: :wing,
  }

  modest = Ending { whole }
    .gives_up("its outer feathers", it => Anatomy { ..it, tail: :fan(2.8) })
    .gives_up("its crown", it => Anatomy { ..it, horns: :comb, tail: :fan(2.2), neck_length: 19 })
    .gives_up("the display", it => Anatomy { ..it, tail: :perky, neck_length: 15, leg_length: 11 })
  chick = modest.gives_up("adulthood", it => Anatomy {
    ..it,
    body: vec2(10, 9),
    horns: none,
    neck_length: 9,
    head: 8,
    leg_length: 8,
  })

  hen = modest.gives_up("its airs", it => Anatomy {
    ..it,
    body: vec2(13, 11),
    neck_length: 12,
    leg_length: 8,
  })

  [
    hen.continues_as("hen", "an ordinary hen", "value-engineered"),
    chick.continues_as("chick", "a chick, again", "first phase"),
  ]
}

fn unicorn() -> List<Ending> {
  whole = Anatomy {
    body: vec2(19, 12),
    leg_length: 20,
    leg_width: 2.5,
    feet: :hooves,
    neck_length: 21,
    neck_angle: 64,
    neck_width: 5.2,
    head: 8.5,
    face: :muzzle(1.1),
    ears: :pricked,
    horns: :spike,
    mane: :crest,
    tail: :flowing,
  }

  shorn = Ending { whole }
    .gives_up("its tail", it => Anatomy { ..it, tail: :tuft })
    .gives_up("its mane", it => Anatomy { ..it, mane: none })
  donkey = shorn
    .gives_up("its horn", it => Anatomy { ..it, horns: none, body: vec2(18, 11), neck_length: 18 })
    .gives_up("the magic", it => Anatomy {
      ..it,
      body: vec2(16, 10),
      leg_length: 13,
      leg_width: 2,
      neck_length: 15,
      neck_angle: 40,
      ears: :long,
    })

  rhinoceros = shorn
    .gives_up("its poise", it => Anatomy { ..it, neck_length: 13, neck_angle: 30 })
    .gives_up("its elegance", it => Anatomy {
      ..it,
      leg_length: 7,
      leg_width: 3,
      feet: :stumps,
      neck_length: 10,
      neck_angle: 0,
      neck_width: 6,
    })

  [
    rhinoceros.continues_as("rhinoceros", "a small rhinoceros", "as built"),
    donkey.continues_as("donkey", "a reliable donkey", "to budget"),
  ]
}

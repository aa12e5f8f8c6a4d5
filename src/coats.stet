// Shares out the coats of a chosen herd, so that no two animals wear the same one.
import ./palette { Chalk }

// The coat that an animal's entry names, if any, and the one that its seed gave it.
pub data Request { named: Chalk?, own: Chalk }

// The coat that an animal can have without looking further: its named one, or else its own, unless
// that's named for another animal or kept by an earlier one.
fn first_pick(requests: [Request], at: Int) -> Chalk? {
  Request { named, own } = requests[at]
  if named is some(coat) { return coat }

  is_taken = requests.any(other => other.named == own)
    or requests[..at].any(earlier => earlier.named is none and earlier.own == own)
  if is_taken { none } else { own }
}

fn first_free_after(own: Chalk, taken: [Chalk]) -> Chalk {
  claim not taken.has(result)

  for places in 1..Chalk.all.size {
    if not taken.has(own.turned(places)) { return own.turned(places) }
  }

  panic("there are more coats than animals")
}

pub fn give_out(requests: [Request]) -> List<Chalk> {
  proved require every i in 0..requests.size {
    every j in 0..i {
      requests[i].named is none or requests[i].named != requests[j].named
    }
  }

  claim result.size == requests.size
  claim every i in 0..result.size {
    every j in 0..i { result[i] != result[j] }
  }

  // A named coat is always given, and an animal only loses its own to one that then wears it.
  claim every at, request in requests {
    if request.named is some(coat) { result[at] == coat } else { result.has(request.own) }
  }

  // An animal keeps its own coat if nobody names it, and nobody earlier has the same one.
  claim every at, request in requests {
    if request.named is none
        and every other in requests { other.named != request.own }
        and every j in 0..at {
          requests[j].named is not none or requests[j].own != request.own
        } {
      result[at] == request.own
    }
  }

  picks = List.filled_by(requests.size, at => first_pick(requests, at))
  prove every i in 0..picks.size {
    every j in 0..i { picks[i] is none or picks[i] != picks[j] }
  }

  var taken = picks.filter_map(pick => pick), coats = List<Chalk>()
  for at, request in requests {
    invariant coats.size == at
    invariant every i in 0..picks.size {
      if picks[i] is some(pick) { taken.has(pick) }
    }

    invariant every i in 0..at { taken.has(coats[i]) }
    invariant every i in 0..at {
      every j in 0..picks.size {
        if picks[j] is some(pick) { (coats[i] == pick) == (i == j) }
      }
    }

    invariant every i in 0..at {
      every j in 0..i { coats[i] != coats[j] }
    }

    invariant every i in 0..at { requests[i].named is not none or picks.has(requests[i].own) }

    coat = picks[at] else first_free_after(request.own, taken)
    taken.push_unique(coat)
    coats.push(coat)
  }

  coats
}

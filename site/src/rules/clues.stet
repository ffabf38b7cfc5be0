// What can be deduced from the weights and the readings. No code here sees the hidden pile.
import ./nest { Nest, Reading }
import ./pile { Pile }
import ./sticks { Bundle, Stick, Weights, bundle_count }

// `ways` has each load that might have come up with the stick.
pub data Clue { stick: Stick, ways: List<Bundle> }

// Finds every load that adds up to a reading.
pub fn Clue.of(weights: Weights, reading: Reading) -> Clue {
  claim result.stick == reading.stick
  claim every way: Bundle { result.ways.has(way) == adds_up(way, weights, reading) }
  claim every nest: Nest {
    if nest.weights == weights
        and reading.stick < weights.size
        and nest.reading(reading.stick) == reading {
      result.ways.has(nest.pile.load(reading.stick))
    }
  }

  var ways = List<Bundle>()
  for bits in 0..bundle_count {
    invariant every seen: Bundle {
      ways.has(seen) == (seen.bits < bits and adds_up(seen, weights, reading))
    }

    way = Bundle { bits: u16(bits) }
    if adds_up(way, weights, reading) { ways.push(way) }
  }

  Clue { stick: reading.stick, ways }
}

fn adds_up(way: Bundle, weights: Weights, reading: Reading) -> Bool {
  way.has(reading.stick) and way.is_within(weights.size) and way.weight(weights) == reading.total
}

// If one stick is in another's load, then so is all that it carries, and not the other way round.
fn nests_inside(upper: Stick, upper_load: Bundle, lower: Stick, lower_load: Bundle) -> Bool {
  upper == lower
    or not lower_load.has(upper)
    or (lower_load.includes(upper_load) and not upper_load.has(lower))
}

// Whether this clue could be true along with `load` coming up with `stick`.
fn Clue.agrees_with(self, stick: Stick, load: Bundle) -> Bool {
  @ways.any(
    way => nests_inside(@stick, way, stick, load) and nests_inside(stick, load, @stick, way)
  )
}

// Strikes out the ways that another clue contradicts.
fn Clue.narrowed(self, clues: [Clue]) -> Clue {
  claim result.stick == @stick
  claim result == self or result.ways.size < @ways.size
  claim every pile: Pile {
    if are_true_of(clues, pile) and @ways.has(pile.load(@stick)) {
      result.ways.has(pile.load(@stick))
    }
  }

  Clue { stick: @stick, ways: @ways.filter(way => clues.all(it => it.agrees_with(@stick, way))) }
}

// Checks the clues against each other until there's nothing more to strike out.
pub fn cross_checked(clues: [Clue]) -> List<Clue> {
  claim every pile: Pile {
    if are_true_of(clues, pile) { are_true_of(result, pile) }
  }

  claim result.size == clues.size and every at, clue in result { clue.stick == clues[at].stick }

  var latest: List<Clue> = clues
  loop {
    // Each pass but the last strikes out a way.
    decreases count_ways(latest)

    next = latest.map(clue => clue.narrowed(latest))
    if next == latest { return next }
    latest = next
  }
}

spec fn count_ways(clues: [Clue]) -> Int { clues.sum(clue => clue.ways.size) }

pub fn deduce(weights: Weights, readings: [Reading]) -> List<Clue> {
  claim every nest: Nest {
    if nest.weights == weights
        and readings.all(it => it.stick < weights.size and it == nest.reading(it.stick)) {
      are_true_of(result, nest.pile)
    }
  }

  claim result.size == readings.size
    and every at, clue in result { clue.stick == readings[at].stick }

  // The real load adds up, so it starts among the ways, and cross-checking never strikes it out.
  prove every nest: Nest, stick: Stick {
    if stick < nest.weights.size {
      adds_up(nest.pile.load(stick), nest.weights, nest.reading(stick))
    }
  }

  cross_checked(readings.map(reading => Clue.of(weights, reading)))
}

// Whether each clue still has the real load among its ways.
pub spec fn are_true_of(clues: [Clue], pile: Pile) -> Bool {
  every clue in clues { clue.ways.has(pile.load(clue.stick)) }
}

// A stick that stayed down can't rest on one that came up, and nor can the one that was hooked.
pub fn Clue.rules_out(self, upper: Stick, lower: Stick) -> Bool {
  @ways.all(way => way.has(lower) and (upper == @stick or not way.has(upper)))
}

pub fn could_rest_on(clues: [Clue], upper: Stick, lower: Stick) -> Bool {
  claim every pile: Pile {
    if are_true_of(clues, pile) and pile.rests_on(upper, lower) { result }
  }

  upper != lower and not clues.any(clue => clue.rules_out(upper, lower))
}

// One of `left` that none of the others could be resting on, if the clues show one.
pub fn safe_stick(clues: [Clue], left: [Stick]) -> Stick? {
  claim if result is some(stick) {
    left.has(stick) and every upper in left { not could_rest_on(clues, upper, stick) }
  }

  left.first_where(stick => not left.any(upper => could_rest_on(clues, upper, stick)))
}

// Whether all these sticks can be taken without a guess.
pub fn are_enough(clues: [Clue], sticks: [Stick]) -> Bool {
  claim if result {
    any order: List<Stick> { is_safe_order(clues, sticks, order) }
  }

  var left: List<Stick> = sticks
  spec var order = List<Stick>()
  while safe_stick(clues, left) is some(safe) {
    invariant order.size + left.size <= sticks.size
    invariant every stick in sticks { order.has(stick) or left.has(stick) }
    invariant every at, lower in order {
      every upper in sticks {
        if could_rest_on(clues, upper, lower) { order[..at].has(upper) }
      }
    }

    left.retain(stick => stick != safe)
    spec order = order + [safe]
  }

  left.is_empty()
}

pub spec fn is_safe_order(clues: [Clue], sticks: [Stick], order: [Stick]) -> Bool {
  (every stick in sticks { order.has(stick) }) and every at, lower in order {
    every upper in sticks {
      if could_rest_on(clues, upper, lower) { order[..at].has(upper) }
    }
  }
}

// A stick is in doubt while another could be either on it or under it. This finds that other.
pub fn find_doubt(clues: [Clue], stick: Stick, sticks: [Stick]) -> Stick? {
  claim (result is not none) == any other in sticks {
    could_rest_on(clues, other, stick) and could_rest_on(clues, stick, other)
  }

  sticks.first_where(
    other => could_rest_on(clues, other, stick) and could_rest_on(clues, stick, other)
  )
}

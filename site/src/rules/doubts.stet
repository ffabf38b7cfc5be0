// Whether a doubt is real. The clues can leave a crossing open that several readings together rule
// out, so this looks for a whole pile that has it.
import ./clues { Clue, are_true_of, could_rest_on }
import ./nest { Nest, Reading }
import ./pile { Crossing, Pile, crossings_make_the_loads }
import ./sticks { Bundle, Stick, Weights, first_sticks }

part proofs/doubts

// Some nest with these weights and readings has `upper` resting on `lower`.
pub spec fn is_possible(weights: Weights, readings: [Reading], upper: Stick, lower: Stick) -> Bool {
  any nest: Nest {
    nest.weights == weights
      and nest.pile.rests_on(upper, lower)
      and every reading in readings { reading == nest.reading(reading.stick) }
  }
}

// A stick that could really be either on this one or under it.
pub fn find_real_doubt(
  weights: Weights,
  readings: [Reading],
  known: [Clue],
  stick: Stick,
) -> Stick? {
  claim if result is some(other) {
    is_possible(weights, readings, stick, other) and is_possible(weights, readings, other, stick)
  }

  first_sticks(weights.size).first_where(other => {
    can_imagine(weights, readings, known, stick, other)
      and can_imagine(weights, readings, known, other, stick)
  })
}

// Whether some pile that gives these readings has `upper` resting on `lower`.
pub fn can_imagine(
  weights: Weights,
  readings: [Reading],
  known: [Clue],
  upper: Stick,
  lower: Stick,
) -> Bool {
  // It makes up no pile, and given the clues to these readings, it misses none.
  claim if result { is_possible(weights, readings, upper, lower) }
  claim if are_clues_to(known, weights, readings) and is_possible(weights, readings, upper, lower) {
    result
  }

  if not could_rest_on(known, upper, lower) { return false }
  piles = sketches(known, upper, lower)
  prove every nest: Nest {
    if are_clues_to(known, weights, readings)
        and gives(nest, weights, readings)
        and nest.pile.rests_on(upper, lower) {
      any pile in piles {
        pile.rests_on(upper, lower) and explains(pile, weights, readings)
      }
    }
  } by {
    if piles.first_where(it => is_sketch_of(it, nest.pile, known, upper, lower)) is some(pile) {
      a_sketch_reads_alike(pile, nest, readings, known, upper, lower)
    }
  }

  piles.any(pile => pile.rests_on(upper, lower) and explains(pile, weights, readings))
}

fn explains(pile: Pile, weights: Weights, readings: [Reading]) -> Bool {
  claim if result {
    any nest: Nest { nest.pile == pile and gives(nest, weights, readings) }
  }

  if not pile.crossings.all(c => c.upper < weights.size and c.lower < weights.size) { return false }
  nest = Nest { weights: copy weights, pile }
  readings.all(it => it == nest.reading(it.stick))
}

pub spec fn gives(nest: Nest, weights: Weights, readings: [Reading]) -> Bool {
  nest.weights == weights and every reading in readings { reading == nest.reading(reading.stick) }
}

// Each reading has a clue, and the clues are true of every nest that gives those readings.
pub spec fn are_clues_to(known: [Clue], weights: Weights, readings: [Reading]) -> Bool {
  (every reading in readings {
    any clue in known { clue.stick == reading.stick }
  })
    and every nest: Nest {
      if gives(nest, weights, readings) { are_true_of(known, nest.pile) }
    }
}

// Starts from the one crossing, and lays each choice of the clues' sums over it.
fn sketches(known: [Clue], upper: Stick, lower: Stick) -> List<Pile> {
  claim every real: Pile {
    if are_true_of(known, real) and real.rests_on(upper, lower) {
      any pile in result { is_sketch_of(pile, real, known, upper, lower) }
    }
  }

  var piles: List<Pile> = [Pile.of([Crossing { upper, lower }])]
  for at, clue in known {
    invariant every real: Pile {
      if are_true_of(known, real) and real.rests_on(upper, lower) {
        any pile in piles { is_sketch_of(pile, real, known[..at], upper, lower) }
      }
    }

    spec earlier = piles
    piles = with_each_way(piles, clue)
    prove every real: Pile {
      if are_true_of(known, real) and real.rests_on(upper, lower) {
        any pile in piles { is_sketch_of(pile, real, known[..at + 1], upper, lower) }
      }
    } by {
      if earlier.first_where(it => is_sketch_of(it, real, known[..at], upper, lower))
          is some(pile) {
        if piles.first_where(it => is_laid_over(it, pile, clue.stick, real.load(clue.stick)))
            is some(next) {
          a_sketch_grows(pile, next, real, known, at, upper, lower)
        }
      }
    }
  }

  piles
}

fn with_each_way(piles: [Pile], clue: Clue) -> List<Pile> {
  claim every pile in piles {
    every way in clue.ways {
      any next in result { is_laid_over(next, pile, clue.stick, way) }
    }
  }

  piles.flat_map(pile => clue.ways.map(way => pile.with_load(clue.stick, way)))
}

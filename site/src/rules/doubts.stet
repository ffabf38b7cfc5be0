// Whether a doubt is real. The clues can leave a crossing open that several readings together rule
// out, so this looks for a whole pile that has it.
import ./clues { Clue, could_rest_on }
import ./nest { Nest, Reading }
import ./pile { Crossing, Pile }
import ./sticks { Stick, Weights, first_sticks }

// Some nest with these weights and readings has `upper` resting on `lower`.
pub spec fn is_possible(weights: Weights, readings: [Reading], upper: Stick, lower: Stick) -> Bool {
  any nest: Nest {
    nest.weights == weights
      and nest.pile.rests_on(upper, lower)
      and every reading in readings { reading == nest.reading(reading.stick) }
  }
}

// A stick that could really be either on this one or under it.
pub fn real_rival(weights: Weights, readings: [Reading], known: [Clue], stick: Stick) -> Stick? {
  claim if result is some(other) {
    is_possible(weights, readings, stick, other) and is_possible(weights, readings, other, stick)
  }

  first_sticks(weights.size).first_where(other => {
    can_imagine(weights, readings, known, stick, other)
      and can_imagine(weights, readings, known, other, stick)
  })
}

// Starts from the one crossing, and lays each choice of the clues' sums over it.
fn can_imagine(
  weights: Weights,
  readings: [Reading],
  known: [Clue],
  upper: Stick,
  lower: Stick,
) -> Bool {
  claim if result { is_possible(weights, readings, upper, lower) }

  if not could_rest_on(known, upper, lower) { return false }
  var piles: List<Pile> = [Pile.of([Crossing { upper, lower }])]
  for clue in known {
    piles = piles.flat_map(pile => clue.ways.map(way => pile.with_load(clue.stick, way)))
  }

  for pile in piles {
    if not pile.crossings.all(c => c.upper < weights.size and c.lower < weights.size) { continue }
    nest = Nest { weights: copy weights, pile }
    if nest.pile.rests_on(upper, lower) and readings.all(it => it == nest.reading(it.stick)) {
      return true
    }
  }

  false
}

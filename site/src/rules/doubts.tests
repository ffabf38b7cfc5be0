import ./builder { build }
import ./clues { deduce }
import ./reasoner { Knowledge }
import ./roofs { Roof }
import ./round { Seed }
import ./sticks { Bundle }

test "whatever was lifted, just the crossings that a perfect player allows can be imagined" (
  roof: Roof,
  seed: Seed,
  chosen: Bundle,
) {
  set_time_limit(120s)
  nest = build(roof, seed).nest
  lifted = nest.sticks().filter(stick => chosen.has(stick))
  readings = lifted[..min(lifted.size, roof.lifts)].map(stick => nest.reading(stick))
  (known, perfect) = (deduce(nest.weights, readings), Knowledge.of(nest.weights, readings))
  for upper in nest.sticks() {
    for lower in nest.sticks() {
      expect can_imagine(nest.weights, readings, known, upper, lower)
        == perfect.allows(upper, lower)
    }
  }
}

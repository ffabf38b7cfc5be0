// A nest: the weights that the player can see, and the pile that the moss hides.
import ./pile { Pile }
import ./sticks { Stick, Weights, first_sticks }

pub data Nest { weights: Weights, pile: Pile }
  where pile.crossings.all(c => c.upper < weights.size and c.lower < weights.size)

// All that the scale tells about a lift.
pub data Reading { key stick: Stick, total: Int }

pub fn Nest.sticks(self) -> List<Stick> { first_sticks(@weights.size) }

pub fn Nest.reading(self, stick: Stick) -> Reading {
  // The total counts the hooked stick and each one that rests on it once, by whatever routes.
  claim result.stick == stick
  claim result.total == range_list(0, @weights.size).sum(other => {
    if other == stick or @pile.rests_on(other, stick) { @weights[other] } else { 0 }
  })

  Reading { stick, total: @pile.load(stick).weight(@weights) }
}

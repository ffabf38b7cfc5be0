// Builds nests at random, and keeps only those that can be moved without luck.
import random { Rng }
import ./clues { Clue, are_enough, cross_checked, rival }
import ./nest { Nest }
import ./pile { Crossing, Pile }
import ./roofs { Roof }
import ./sticks { Stick, Weights, first_sticks }

// With no guidance, an unlucky player could spend every lift near the top of the pile. So ribbons
// mark the sticks to begin with.
pub data Puzzle { nest: Nest, ribbons: List<Stick> }

const weighings_per_pile = 30

// The same roof and seed always give the same puzzle.
pub fn build(roof: Roof, seed: Int) -> Puzzle {
  var rng = random.stream(seed, Int(roof))
  loop {
    pile = random_pile(edit rng, roof.sticks)
    ribbons = rng.sample(first_sticks(roof.sticks), roof.ribbons).sorted()
    if not is_promising(roof, pile, ribbons) { continue }
    for _ in 0..weighings_per_pile {
      nest = Nest { weights: random_weights(edit rng, roof.sticks), pile }
      if suits(roof, nest, ribbons) { return Puzzle { nest, ribbons } }
    }
  }
}

// Lays the sticks in a random order, each on one or two that are already there.
fn random_pile(edit rng: Rng, count: Size) -> Pile {
  var order = first_sticks(count), pile = Pile()
  rng.shuffle(edit order)
  on_the_bricks = rng.between(1, count.ceil_div(4))
  for at in on_the_bricks..count {
    supports = rng.between(1, 2)
    for lower in rng.sample(order[..at], supports) {
      _ = pile.add(Crossing { upper: order[at], lower })
    }
  }

  pile
}

// The gaps widen as the weights rise, so that few sets of sticks weigh the same.
fn random_weights(edit rng: Rng, count: Size) -> Weights {
  var weights: Weights = [], weight = 0
  for at in 0..count {
    weight += rng.between(1, 3 + at * 3 / 2)
    weights.push(weight)
  }

  weights
}

// The ribbons' lifts sort the other sticks into groups that always came up together. At worst, all
// but one stick in each group has to be lifted, and that should use up the roof's lifts exactly.
fn is_promising(roof: Roof, pile: Pile, ribbons: [Stick]) -> Bool {
  others = first_sticks(roof.sticks).filter(stick => not ribbons.has(stick))
  came_up_with = others.map(stick => ribbons.filter(ribbon => pile.rests_on(stick, ribbon)))
  roof.sticks - Set.of(came_up_with).size == roof.lifts
    and ribbons.all(ribbon => came_up_with.any(group => group.has(ribbon)))
    and (ribbons.size == 1 or came_up_with.any(group => group.size > 1))
}

fn suits(roof: Roof, nest: Nest, ribbons: [Stick]) -> Bool {
  var every_clue = List<Clue>()
  for stick in nest.sticks() {
    clue = Clue.of(nest.weights, nest.reading(stick))
    if clue.ways.size > roof.most_ways { return false }
    every_clue.push(clue)
  }

  has_twist = roof.most_ways == 1 or ribbons.any(ribbon => every_clue[ribbon].ways.size > 1)
  has_twist and is_fair(every_clue, ribbons, roof.lifts)
}

// Whether the lifts are sure to be enough, whichever sticks in doubt the player goes on to lift.
fn is_fair(every_clue: [Clue], lifted: [Stick], lifts: Size) -> Bool {
  sticks = first_sticks(every_clue.size)
  known = cross_checked(lifted.map(stick => every_clue[stick]))
  if are_enough(known, sticks) { return true }
  choices =
    sticks.filter(stick => not lifted.has(stick) and rival(known, stick, sticks) is not none)
  lifted.size < lifts
    and not choices.is_empty()
    and choices.all(stick => is_fair(every_clue, lifted + [stick], lifts))
}

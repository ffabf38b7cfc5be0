// Builds nests at random, and keeps only those that can be moved without luck.
import random { Rng }
import ./clues {
  Clue, are_enough, are_true_of, could_rest_on, cross_checked, find_doubt, is_safe_order,
}
import ./fairness { is_in_doubt, is_sure, might_rest_on, needs_no_luck, reads_alike }
import ./nest { Nest }
import ./pile { Crossing, Pile }
import ./roofs { Roof }
import ./sticks { Stick, Weights, first_sticks }

// With no guidance, an unlucky player could spend every lift near the top of the pile. So ribbons
// mark the sticks to begin with.
pub data Puzzle { nest: Nest, ribbons: List<Stick> }

const weighings_per_pile = 30

// No roof and seed need more than 2,660. This is here so that a roof that can't be built is an
// error, and not a page that hangs.
const max_piles = 20_000

// The same roof and seed always give the same puzzle.
pub fn build(roof: Roof, seed: Int) -> Puzzle {
  claim result.nest.weights.size == roof.sticks and result.ribbons.size == roof.ribbons
  claim every ribbon in result.ribbons { ribbon < roof.sticks }
  claim needs_no_luck(result.nest, result.ribbons, roof.lifts - roof.ribbons)
  claim terminates

  var rng = random.stream(seed, Int(roof))
  for _ in 0..max_piles {
    pile = random_pile(edit rng, roof.sticks)
    ribbons = rng.sample(first_sticks(roof.sticks), roof.ribbons).sorted()
    if not is_promising(roof, pile, ribbons) { continue }
    for _ in 0..weighings_per_pile {
      nest = Nest { weights: random_weights(edit rng, roof.sticks), pile }
      if suits(roof, nest, ribbons) { return Puzzle { nest, ribbons } }
    }
  }

  panic("no fair nest was found for the {roof.title}")
}

// Lays the sticks in a random order, each on one or two that are already there.
fn random_pile(edit rng: Rng, count: Size) -> Pile {
  var order = first_sticks(count), pile = Pile()
  rng.shuffle(edit order)
  on_the_bricks = rng.between(1, count.ceil_div(4))
  for at in on_the_bricks..count {
    supports = rng.between(1, 2)
    for lower in rng.sample(order[..at], supports) {
      _ = pile.add(Crossing { upper: order[at], lower })
    }
  }

  pile
}

// The gaps widen as the weights rise, so that few sets of sticks weigh the same.
fn random_weights(edit rng: Rng, count: Size) -> Weights {
  claim result.size == count

  var weights: Weights = [], weight = 0
  for at in 0..count {
    weight += rng.between(1, 3 + at * 3 / 2)
    weights.push(weight)
  }

  weights
}

// The ribbons' lifts sort the other sticks into groups that always came up together. At worst, all
// but one stick in each group has to be lifted, and that should use up the roof's lifts exactly.
fn is_promising(roof: Roof, pile: Pile, ribbons: [Stick]) -> Bool {
  others = first_sticks(roof.sticks).filter(stick => not ribbons.has(stick))
  came_up_with = others.map(stick => ribbons.filter(ribbon => pile.rests_on(stick, ribbon)))
  roof.sticks - Set.of(came_up_with).size == roof.lifts
    and ribbons.all(ribbon => came_up_with.any(group => group.has(ribbon)))
    and (ribbons.size == 1 or came_up_with.any(group => group.size > 1))
}

fn suits(roof: Roof, nest: Nest, ribbons: [Stick]) -> Bool {
  claim if result { needs_no_luck(nest, ribbons, roof.lifts - roof.ribbons) }

  var every_clue = List<Clue>()
  for at, stick in nest.sticks() {
    invariant every_clue.size == at and is_clue_table_of(every_clue, nest)

    clue = Clue.of(nest.weights, nest.reading(stick))
    if clue.ways.size > roof.most_ways { return false }
    every_clue.push(clue)
  }

  has_twist = roof.most_ways == 1 or ribbons.any(ribbon => every_clue[ribbon].ways.size > 1)
  has_twist and is_fair(nest, every_clue, ribbons, roof.lifts - roof.ribbons)
}

// Each stick's clue is at its index, and is true of any nest in which that stick reads as it does
// in this one.
spec fn is_clue_table_of(every_clue: [Clue], nest: Nest) -> Bool {
  every at, clue in every_clue {
    clue.stick == at and every other: Nest {
      if other.weights == nest.weights and other.reading(clue.stick) == nest.reading(clue.stick) {
        clue.ways.has(other.pile.load(clue.stick))
      }
    }
  }
}

// Whether the lifts are sure to be enough, whichever sticks in doubt the player goes on to lift.
fn is_fair(nest: Nest, every_clue: [Clue], lifted: [Stick], spare: Size) -> Bool {
  proved require every_clue.size == nest.weights.size and is_clue_table_of(every_clue, nest)
  claim if result { needs_no_luck(nest, lifted, spare) }

  sticks = nest.sticks()
  chosen = lifted.map(stick => every_clue[stick])
  known = cross_checked(chosen)

  // The clues are true of every nest that reads alike. So an order that they call safe is sure, and
  // they leave in doubt any stick that really is.
  prove every other: Nest {
    if reads_alike(nest, other, lifted) { are_true_of(chosen, other.pile) }
  }

  prove every upper: Stick, lower: Stick {
    if might_rest_on(nest, lifted, upper, lower) {
      sticks.has(upper) and could_rest_on(known, upper, lower)
    }
  }

  prove every order: List<Stick> {
    if is_safe_order(known, sticks, order) { is_sure(nest, lifted, order) }
  }

  if are_enough(known, sticks) { return true }
  choices =
    sticks.filter(stick => not lifted.has(stick) and find_doubt(known, stick, sticks) is not none)
  prove every stick: Stick {
    if not lifted.has(stick) and is_in_doubt(nest, lifted, stick) { choices.has(stick) }
  }

  if spare == 0 or choices.is_empty() { return false }
  for at, stick in choices {
    invariant every tried in choices[..at] { needs_no_luck(nest, lifted + [tried], spare - 1) }

    if not is_fair(nest, every_clue, lifted + [stick], spare - 1) { return false }
  }

  true
}

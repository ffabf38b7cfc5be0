// What "you never have to guess" means. It's put in terms of nests and readings alone, so it
// doesn't depend on how the builder or the sweep deduces things.
import ./nest { Nest }
import ./sticks { Stick }

// Whether lifting these sticks can't tell the two nests apart.
pub spec fn reads_alike(nest: Nest, other: Nest, lifted: [Stick]) -> Bool {
  other.weights == nest.weights
    and every stick in lifted { other.reading(stick) == nest.reading(stick) }
}

pub spec fn might_rest_on(nest: Nest, lifted: [Stick], upper: Stick, lower: Stick) -> Bool {
  any other: Nest {
    reads_alike(nest, other, lifted) and other.pile.rests_on(upper, lower)
  }
}

pub spec fn is_in_doubt(nest: Nest, lifted: [Stick], stick: Stick) -> Bool {
  any other: Stick {
    might_rest_on(nest, lifted, stick, other) and might_rest_on(nest, lifted, other, stick)
  }
}

// The order has every stick, and takes each only after all those that might rest on it.
pub spec fn is_sure(nest: Nest, lifted: [Stick], order: [Stick]) -> Bool {
  (every stick in 0..nest.weights.size { order.has(stick) }) and every at, lower in order {
    every upper: Stick {
      if might_rest_on(nest, lifted, upper, lower) { order[..at].has(upper) }
    }
  }
}

// Either the lifts so far show a safe order, or there's a lift to spare. Then some stick is a good
// one to spend it on, and so is every stick that's in doubt.
pub spec fn needs_no_luck(nest: Nest, lifted: [Stick], spare: Size) -> Bool {
  decreases spare

  if any order: List<Stick> { is_sure(nest, lifted, order) } { return true }
  if spare == 0 { return false }
  (any stick: Stick {
    stick < nest.weights.size and needs_no_luck(nest, lifted + [stick], spare - 1)
  })
    and every stick: Stick {
      if not lifted.has(stick) and is_in_doubt(nest, lifted, stick) {
        needs_no_luck(nest, lifted + [stick], spare - 1)
      }
    }
}

// A sure order only ever takes an unburdened stick, so `Job.pull_in_order` clears the nest with it.
pub proof fn a_sure_order_is_careful(nest: Nest, lifted: [Stick], order: [Stick]) {
  require is_sure(nest, lifted, order)
  claim every at, lower in order {
    every upper: Stick {
      if nest.pile.rests_on(upper, lower) { order[..at].has(upper) }
    }
  }
}

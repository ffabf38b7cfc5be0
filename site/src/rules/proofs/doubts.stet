// Why the search misses no pile: whichever pile is real, one of its sketches reads as that one
// does.
part of doubts

// `next` is what `Pile.with_load` makes of `pile`.
spec fn is_laid_over(next: Pile, pile: Pile, lower: Stick, load: Bundle) -> Bool {
  every c: Crossing {
    next.crossings.has(c)
      == if c.lower == lower {
        load.has(c.upper) and not pile.load(c.upper).has(lower)
      } else {
        pile.crossings.has(c)
      }
  }
}

// It has no wrong line. It has the one crossing, and a line for all that each clue's stick carries.
spec fn is_sketch_of(pile: Pile, real: Pile, known: [Clue], upper: Stick, lower: Stick) -> Bool {
  pile.is_part_of(real) and pile.crossings.has(Crossing { upper, lower }) and every clue in known {
    every above: Stick {
      if real.rests_on(above, clue.stick) {
        pile.crossings.has(Crossing { upper: above, lower: clue.stick })
      }
    }
  }
}

proof fn a_sketch_grows(
  pile: Pile,
  next: Pile,
  real: Pile,
  known: [Clue],
  at: Int,
  upper: Stick,
  lower: Stick,
) {
  require 0 <= at < known.size, is_sketch_of(pile, real, known[..at], upper, lower)
  require is_laid_over(next, pile, known[at].stick, real.load(known[at].stick))
  claim is_sketch_of(next, real, known[..at + 1], upper, lower)

  crossings_make_the_loads(next, real)
}

proof fn a_sketch_reads_alike(
  pile: Pile,
  nest: Nest,
  readings: [Reading],
  known: [Clue],
  upper: Stick,
  lower: Stick,
) {
  require is_sketch_of(pile, nest.pile, known, upper, lower)
  require gives(nest, nest.weights, readings)
  require every reading in readings {
    any clue in known { clue.stick == reading.stick }
  }

  claim pile.rests_on(upper, lower) and explains(pile, nest.weights, readings)

  prove every c in pile.crossings { nest.pile.rests_on(c.upper, c.lower) }
  prove every c in pile.crossings { c.upper < nest.weights.size and c.lower < nest.weights.size }
  prove every reading in readings { pile.load(reading.stick) == nest.pile.load(reading.stick) } by {
    prove every above: Stick {
      pile.load(reading.stick).has(above) == nest.pile.load(reading.stick).has(above)
    }
  }
}

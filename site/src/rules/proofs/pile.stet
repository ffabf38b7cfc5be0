// What follows from the claims on a pile.
part of pile

// A save keeps just a drawing's crossings, and that's enough to give the same drawing back.
pub proof fn crossings_make_the_pile(pile: Pile) {
  claim Pile.of(pile.crossings) == pile

  spec again = Pile.of(pile.crossings)
  prove again.is_part_of(pile)
  crossings_make_the_loads(pile, again)
  prove every stick: Stick { again.loads[stick] == pile.loads[stick] }
}

// On a drawing with no wrong lines, the right sum always fits, and adds no wrong line.
pub proof fn the_real_load_fits(drawing: Pile, real: Pile, lower: Stick) {
  require drawing.is_part_of(real)

  spec next = drawing.with_load(lower, real.load(lower))
  claim next.load(lower) == real.load(lower) and next.is_part_of(real)

  prove real.allows(next.crossings)
  crossings_make_the_loads(next, real)
  prove every upper: Stick { next.load(lower).has(upper) == real.load(lower).has(upper) } by {
    prove if real.rests_on(upper, lower) { next.crossings.has(Crossing { upper, lower }) }
  }
}

pub proof fn crossings_make_the_loads(pile: Pile, other: Pile) {
  require other.allows(pile.crossings)
  claim pile.is_part_of(other)

  prove every upper: Stick, lower: Stick {
    if pile.load(lower).has(upper) { other.load(lower).has(upper) }
  } by {
    follow_chain(pile, other, upper, lower)
  }
}

// If `other` has the chain of crossings that leads up from `lower` to `upper`, it has the load too.
proof fn follow_chain(pile: Pile, other: Pile, upper: Stick, lower: Stick) {
  require pile.load(lower).has(upper)
  require every c in pile.crossings {
    if pile.load(c.upper).has(upper) { other.rests_on(c.upper, c.lower) }
  }

  claim other.load(lower).has(upper)
  decreases Int(pile.load(lower).bits)

  if pile.crossings.first_where(c => c.lower == lower and pile.load(c.upper).has(upper))
      is some(step) {
    prove pile.load(lower).includes(pile.load(step.upper))
    prove pile.load(lower) != pile.load(step.upper)
    follow_chain(pile, other, upper, step.upper)
  }
}

// A stick that's in another's load lies either directly on it or on a stick in between.
proof fn rests_directly_or_through(pile: Pile, whole: Pile, upper: Stick, lower: Stick) {
  require pile.is_part_of(whole), pile.rests_on(upper, lower)
  claim pile.crossings.has(Crossing { upper, lower }) or any middle: Stick {
    whole.rests_on(upper, middle) and whole.rests_on(middle, lower)
  }

  if pile.crossings.first_where(c => c.lower == lower and pile.load(c.upper).has(upper))
      is some(step) {
    prove whole.rests_on(step.upper, lower) and whole.load(step.upper).has(upper)
  }
}

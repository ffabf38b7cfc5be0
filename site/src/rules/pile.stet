// What rests on what. Both the hidden pile and the player's drawing of it are a Pile.
import json { Json }
import ./sticks { Bundle, Stick, max_sticks }

part proofs/pile

// The upper stick lies directly on the lower one.
pub data Crossing { upper: Stick, lower: Stick }
pub Crossing is Json

// A stick's load is all that comes up when it's lifted, which includes the stick itself.
pub type Pile { pub readonly crossings: List<Crossing>, loads: List<Bundle> }
  where loads.size == max_sticks
  // A load has its own stick, whatever lies on that stick, and whatever those carry in turn.
  claim every a: Stick { @loads[a].has(a) }
  claim every c in @crossings { c.upper != c.lower and @loads[c.lower].has(c.upper) }
  claim every a: Stick, b: Stick, c: Stick {
    if @loads[a].has(b) and @loads[b].has(c) { @loads[a].has(c) }
  }
  // It has nothing else.
  claim every a: Stick, b: Stick {
    if a != b and @loads[a].has(b) {
      any c in @crossings { c.lower == a and @loads[c.upper].has(b) }
    }
  }
  claim every a: Stick, b: Stick {
    if a != b and @loads[a].has(b) {
      any c in @crossings { c.upper == b }
    }
  }
  // Sticks never rest on each other in a circle.
  claim every a: Stick, b: Stick {
    if @loads[a].has(b) and @loads[b].has(a) { a == b }
  }
  // No crossing is listed twice.
  claim every later in 0..@crossings.size {
    every earlier in 0..later { @crossings[earlier] != @crossings[later] }
  }

pub fn Pile.new() -> Pile {
  claim result.crossings.is_empty()

  Pile { crossings: [], loads: List.filled_by(max_sticks, stick => Bundle.only(stick)) }
}

// Lays the crossings in order, and leaves out any that would close a circle.
pub fn Pile.of(crossings: [Crossing]) -> Pile {
  // It makes up no crossing, and leaves one out only if its lower stick is on its upper one.
  claim every c in result.crossings { crossings.has(c) }
  claim every c in crossings { result.crossings.has(c) or result.load(c.upper).has(c.lower) }

  // Crossings that could all be in one pile have no circle, so they're all kept.
  claim every whole: Pile {
    if whole.allows(crossings) {
      result.is_part_of(whole) and every c in crossings { result.crossings.has(c) }
    }
  }

  // A pile's own crossings come back in the same order.
  claim every whole: Pile {
    if whole.crossings == crossings { result.crossings == crossings }
  }

  var pile = Pile()
  for at, crossing in crossings {
    invariant every c in pile.crossings { crossings.has(c) }

    invariant every whole: Pile {
      if whole.allows(crossings) { pile.is_part_of(whole) }
    }

    invariant every whole: Pile {
      if whole.crossings == crossings { pile.crossings == crossings[..at] }
    }

    _ = pile.add(crossing)
  }

  pile
}

// Whether each of these upper sticks rests on its lower one here, directly or not.
pub spec fn Pile.allows(self, crossings: [Crossing]) -> Bool {
  every c in crossings { @rests_on(c.upper, c.lower) }
}

// Whether all that rests on a stick here does so in `whole` too.
pub spec fn Pile.is_part_of(self, whole: Pile) -> Bool {
  every upper: Stick, lower: Stick {
    if @load(lower).has(upper) { whole.load(lower).has(upper) }
  }
}

pub fn Pile.load(self, stick: Stick) -> Bundle { @loads[stick] }

// Whether `upper` rests on `lower`, directly or through other sticks.
pub fn Pile.rests_on(self, upper: Stick, lower: Stick) -> Bool {
  claim if result {
    any c in @crossings { c.upper == upper }
  }

  upper != lower and @loads[lower].has(upper)
}

// Returns false, and changes nothing, if the crossing would close a circle.
pub fn Pile.add(edit self, crossing: Crossing) -> Bool {
  claim result == not (old self).load(crossing.upper).has(crossing.lower)
  claim if not result { identical(self, old self) }
  claim if result {
    every c: Crossing {
      @crossings.has(c) == (c == crossing or (old @crossings).has(c))
    }
  }

  claim if result and not (old @crossings).has(crossing) {
    @crossings == old @crossings + [crossing]
  }

  // The upper stick's load joins each load that has the lower stick, and no other load changes.
  claim if result {
    every upper: Stick, lower: Stick {
      @load(lower).has(upper)
        == ((old self).load(lower).has(upper)
          or ((old self).load(lower).has(crossing.lower)
            and (old self).load(crossing.upper).has(upper)))
    }
  }

  added = @loads[crossing.upper]
  if added.has(crossing.lower) { return false }
  if @crossings.has(crossing) { return true }
  @loads = @loads.map(load => if load.has(crossing.lower) { load.joined(added) } else { load })
  @crossings.push(crossing)
  true
}

pub fn Pile.without(self, crossing: Crossing) -> Pile {
  claim every c: Crossing {
    result.crossings.has(c) == (@crossings.has(c) and c != crossing)
  }

  // The two sticks are parted, unless they're also joined through a third.
  claim if @between(crossing.upper, crossing.lower) is none {
    not result.rests_on(crossing.upper, crossing.lower)
  }

  kept = @crossings.filter(other => other != crossing)
  prove @allows(kept)
  rest = Pile.of(kept)
  proof if rest.rests_on(crossing.upper, crossing.lower) {
    rests_directly_or_through(rest, self, crossing.upper, crossing.lower)
  }

  rest
}

// Lays these sticks on `lower`, in place of whatever lay directly on it.
pub fn Pile.with_load(self, lower: Stick, load: Bundle) -> Pile {
  // Each is laid unless `lower` is that stick or rests on it, and the other crossings all stay.
  claim every c: Crossing {
    result.crossings.has(c)
      == if c.lower == lower {
        load.has(c.upper) and not @load(c.upper).has(lower)
      } else {
        @crossings.has(c)
      }
  }

  kept = @crossings.filter(crossing => crossing.lower != lower)
  prove @allows(kept)
  var pile = Pile.of(kept)

  // The chains that hold `lower` up use no crossing that lay on it, so they're all still there.
  prove every under: Stick {
    if @load(under).has(lower) { pile.load(under).has(lower) }
  } by {
    follow_chain(self, pile, lower, under)
  }

  uppers = load.sticks()
  for at, upper in uppers {
    invariant every under: Stick { pile.load(under).has(lower) == @load(under).has(lower) }
    invariant every c: Crossing {
      pile.crossings.has(c)
        == if c.lower == lower {
          uppers[..at].has(c.upper) and not @load(c.upper).has(lower)
        } else {
          @crossings.has(c)
        }
    }

    _ = pile.add(Crossing { upper, lower })
  }

  pile
}

// A stick through which `upper` rests on `lower`, if there is one.
pub fn Pile.between(self, upper: Stick, lower: Stick) -> Stick? {
  claim if result is some(middle) {
    @rests_on(upper, middle) and @rests_on(middle, lower)
  } else {
    every middle: Stick { not (@rests_on(upper, middle) and @rests_on(middle, lower)) }
  }

  @load(lower).sticks().first_where(middle => middle != lower and @rests_on(upper, middle))
}

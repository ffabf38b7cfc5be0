// What rests on what. Both the hidden pile and the player's drawing of it are a Pile.
import json { Json }
import ./sticks { Bundle, Stick, max_sticks }

// The upper stick lies directly on the lower one.
pub data Crossing { upper: Stick, lower: Stick }
pub Crossing is Json

// A stick's load is all that comes up when it's lifted, which includes the stick itself.
pub type Pile { pub readonly crossings: List<Crossing>, loads: List<Bundle> }
  where loads.size == max_sticks
  // A load has its own stick, whatever lies on that stick, and whatever those carry in turn.
  claim every a: Stick { @loads[a].has(a) }
  claim every c in @crossings { c.upper != c.lower and @loads[c.lower].has(c.upper) }
  claim every a: Stick, b: Stick, c: Stick {
    if @loads[a].has(b) and @loads[b].has(c) { @loads[a].has(c) }
  }
  // It has nothing else.
  claim every a: Stick, b: Stick {
    if a != b and @loads[a].has(b) {
      any c in @crossings { c.lower == a and @loads[c.upper].has(b) }
    }
  }
  claim every a: Stick, b: Stick {
    if a != b and @loads[a].has(b) {
      any c in @crossings { c.upper == b }
    }
  }
  // Sticks never rest on each other in a circle.
  claim every a: Stick, b: Stick {
    if @loads[a].has(b) and @loads[b].has(a) { a == b }
  }

pub fn Pile.new() -> Pile {
  claim result.crossings.is_empty()

  Pile { crossings: [], loads: List.filled_by(max_sticks, stick => Bundle.only(stick)) }
}

// Lays the crossings in order, and leaves out any that would close a circle.
pub fn Pile.of(crossings: [Crossing]) -> Pile {
  var pile = Pile()
  for crossing in crossings { _ = pile.add(crossing) }

  pile
}

pub fn Pile.load(self, stick: Stick) -> Bundle { @loads[stick] }

// Whether `upper` rests on `lower`, directly or through other sticks.
pub fn Pile.rests_on(self, upper: Stick, lower: Stick) -> Bool {
  claim if result {
    any c in @crossings { c.upper == upper }
  }

  upper != lower and @loads[lower].has(upper)
}

// Returns false, and changes nothing, if the crossing would close a circle.
pub fn Pile.add(edit self, crossing: Crossing) -> Bool {
  claim result == not (old self).load(crossing.upper).has(crossing.lower)
  claim if not result { identical(self, old self) }
  claim if result {
    every c: Crossing {
      @crossings.has(c) == (c == crossing or (old @crossings).has(c))
    }
  }

  added = @loads[crossing.upper]
  if added.has(crossing.lower) { return false }
  if @crossings.has(crossing) { return true }
  @loads = @loads.map(load => if load.has(crossing.lower) { load.joined(added) } else { load })
  @crossings.push(crossing)
  true
}

pub fn Pile.without(self, crossing: Crossing) -> Pile {
  Pile.of(@crossings.filter(other => other != crossing))
}

// Lays these sticks on `lower`, in place of whatever lay directly on it.
pub fn Pile.with_load(self, lower: Stick, load: Bundle) -> Pile {
  kept = @crossings.filter(crossing => crossing.lower != lower)
  Pile.of(kept + load.sticks().map(upper => Crossing { upper, lower }))
}

// A stick through which `upper` rests on `lower`, if there is one.
pub fn Pile.between(self, upper: Stick, lower: Stick) -> Stick? {
  @load(lower).sticks().first_where(middle => middle != lower and @rests_on(upper, middle))
}

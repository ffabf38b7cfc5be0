// A perfect player, for the tests to compare the builder and the sweep with. The page doesn't use
// it. Keep it apart from clues.stet and pile.stet, so that a slip in those can't be here too.
import ./nest { Nest, Reading }
import ./sticks { Stick, Weights, first_sticks }

// One account of all the lifts. For each, it has the hooked stick and the sticks that came up.
pub type Story = List<(Stick, List<Stick>)>

// Every story that some pile would give.
pub data Knowledge { sticks: List<Stick>, stories: List<Story> }

pub fn Knowledge.of(weights: Weights, readings: [Reading]) -> Knowledge {
  var stories: List<Story> = [[]]
  for reading in readings {
    loads = sets_weighing(weights, weights.size, reading.total).filter(it => it.has(reading.stick))
    stories = stories.flat_map(story => loads.map(load => story + [(reading.stick, load)]))
    stories.retain(story => holds_together(story))
  }

  Knowledge { sticks: first_sticks(weights.size), stories }
}

// The sets of the first `count` sticks that weigh `total`.
fn sets_weighing(weights: Weights, count: Int, total: Int) -> List<List<Stick>> {
  if total == 0 { return [[]] }
  if total < 0 or total > weights[..count].sum() { return [] }
  last = Stick(count - 1)
  sets_weighing(weights, last, total)
    + sets_weighing(weights, last, total - weights[last]).map(set => set + [last])
}

// When a stick comes up with another, it brings its whole load, which can't have the other in it.
fn holds_together(story: Story) -> Bool {
  story.all(((lower, below)) => story.all(((upper, above)) => {
    upper == lower or not below.has(upper) or above.all(it => it != lower and below.has(it))
  }))
}

// Whether `upper` came up, and wasn't the one on the hook, whenever `lower` did, in some story.
pub fn Knowledge.allows(self, upper: Stick, lower: Stick) -> Bool {
  upper != lower and @stories.any(story => story.all(((hooked, load)) => {
    not load.has(lower) or (load.has(upper) and upper != hooked)
  }))
}

pub fn Knowledge.are_in_doubt(self, one: Stick, other: Stick) -> Bool {
  @allows(one, other) and @allows(other, one)
}

// An order that's safe in every story, which stops short if a guess is needed.
pub fn Knowledge.safe_order(self) -> List<Stick> {
  var left = copy @sticks, order = List<Stick>()
  while left.first_where(lower => not left.any(upper => @allows(upper, lower))) is some(safe) {
    order.push(safe)
    left.retain(stick => stick != safe)
  }

  order
}

// Having lifted these, does every way of going on to lift sticks in doubt show a safe order in
// time?
pub fn never_has_to_guess(nest: Nest, lifted: [Stick], lifts: Int) -> Bool {
  if lifted.size > lifts { return false }
  known = Knowledge.of(nest.weights, lifted.map(stick => nest.reading(stick)))
  if known.safe_order().size == nest.weights.size { return true }
  doubted = known.sticks.filter(stick => {
    not lifted.has(stick) and known.sticks.any(other => known.are_in_doubt(stick, other))
  })

  not doubted.is_empty() and doubted.all(stick => never_has_to_guess(nest, lifted + [stick], lifts))
}

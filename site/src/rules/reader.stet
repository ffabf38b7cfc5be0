// A player who does just what "How to play" says, for the tests. The page doesn't use it.
// help.tests pins the words that this follows, so change the two together.
import ./nest { Nest }
import ./reasoner { Knowledge, Story }
import ./sticks { Stick }

// `marks` has what's marked on each card.
pub data Reader { known: Knowledge, marks: Story }

// Lifts these sticks, and marks what really came up.
pub fn Reader.of(nest: Nest, lifted: [Stick]) -> Reader {
  Reader {
    known: Knowledge.of(nest.weights, lifted.map(stick => nest.reading(stick))),
    marks: lifted.map(stick => (stick, nest.pile.load(stick).sticks())),
  }
}

// The higher this is, the sooner the stick is taken.
fn Reader.rank(self, stick: Stick) -> (Int, Bool) {
  times_carried = @marks.count(((hooked, load)) => hooked != stick and load.has(stick))
  (times_carried, @marks.any(((hooked, _)) => hooked == stick))
}

// Whether the help forbids taking `stick` while `other` is still in the nest.
fn Reader.waits_for(self, stick: Stick, other: Stick) -> Bool {
  if @known.stories.size > 1 { @known.allows(other, stick) } else { @rank(other) > @rank(stick) }
}

// Each stick that the help allows next.
pub fn Reader.choices(self, left: [Stick]) -> List<Stick> {
  left.filter(stick => not left.any(other => @waits_for(stick, other)))
}

// No stick is allowed before one that rests on it, and some stick is always allowed.
fn Reader.always_clears(self, nest: Nest) -> Bool {
  if not nest.pile.crossings.all(it => @waits_for(it.lower, it.upper)) { return false }
  var left = nest.sticks()
  while @choices(left).first() is some(next) { left.retain(stick => stick != next) }

  left.is_empty()
}

// Having lifted these, and then any sticks in doubt until none is, does every order that the help
// allows clear the nest?
pub fn help_always_clears(nest: Nest, lifted: [Stick], lifts: Int) -> Bool {
  reader = Reader.of(nest, lifted)
  doubted = nest.sticks().filter(stick => {
    not lifted.has(stick) and nest.sticks().any(other => reader.known.are_in_doubt(stick, other))
  })

  if doubted.is_empty() or lifted.size == lifts { return reader.always_clears(nest) }
  doubted.all(stick => help_always_clears(nest, lifted + [stick], lifts))
}

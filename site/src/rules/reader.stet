// A player who does just what "How to play" says, for the tests. The page doesn't use it.
// help.tests pins the words that this follows, so change the two together.
import ./nest { Nest }
import ./pile { Crossing }
import ./reasoner { Knowledge, Story }
import ./round { Round }
import ./sticks { Stick }
import ./verdicts { Verdict, verdict }

// `marks` has what's marked on each card.
pub data Reader { known: Knowledge, marks: Story }

// Lifts these sticks, and marks what really came up.
pub fn Reader.of(nest: Nest, lifted: [Stick]) -> Reader {
  Reader {
    known: Knowledge.of(nest.weights, lifted.map(stick => nest.reading(stick))),
    marks: lifted.map(stick => (stick, nest.pile.load(stick).sticks())),
  }
}

// The higher this is, the sooner the stick is taken.
fn Reader.rank(self, stick: Stick) -> (Int, Bool) {
  times_carried = @marks.count(((hooked, load)) => hooked != stick and load.has(stick))
  (times_carried, @marks.any(((hooked, _)) => hooked == stick))
}

// Whether the help forbids taking `stick` while `other` is still in the nest.
fn Reader.waits_for(self, stick: Stick, other: Stick) -> Bool {
  if @known.stories.size > 1 { @known.allows(other, stick) } else { @rank(other) > @rank(stick) }
}

// Each stick that the help allows next.
pub fn Reader.choices(self, left: [Stick]) -> List<Stick> {
  left.filter(stick => not left.any(other => @waits_for(stick, other)))
}

// No stick is allowed before one that rests on it, and some stick is always allowed.
fn Reader.always_clears(self, nest: Nest) -> Bool {
  if not nest.pile.crossings.all(it => @waits_for(it.lower, it.upper)) { return false }
  var left = nest.sticks()
  while @choices(left).first() is some(next) { left.retain(stick => stick != next) }

  left.is_empty()
}

// Each way of lifting these, and then any sticks in doubt until none is.
fn good_lifts(nest: Nest, lifted: [Stick], lifts: Int) -> List<List<Stick>> {
  known = Reader.of(nest, lifted).known
  doubted = nest.sticks().filter(stick => {
    not lifted.has(stick) and nest.sticks().any(other => known.are_in_doubt(stick, other))
  })

  if doubted.is_empty() or lifted.size == lifts { return [lifted] }
  doubted.flat_map(stick => good_lifts(nest, lifted + [stick], lifts))
}

// After any good lifts, does every order that the help allows clear the nest?
pub fn help_always_clears(nest: Nest, lifted: [Stick], lifts: Int) -> Bool {
  good_lifts(nest, lifted, lifts).all(chosen => Reader.of(nest, chosen).always_clears(nest))
}

// After any good lifts, with what really came up marked on each card, is some plan of all the
// sticks Safe throughout?
pub fn always_has_a_safe_plan(nest: Nest, new_round: Round) -> Bool {
  good_lifts(nest, new_round.ribbons, new_round.job.lifts_allowed).all(chosen => {
    reader = Reader.of(nest, chosen)
    var round = copy new_round
    round.job.lift_in_order(chosen)
    for (lower, load) in reader.marks {
      for upper in load { _ = round.drawing.add(Crossing { upper, lower }) }
    }

    order = reader.known.safe_order()
    verdicts = List.filled_by(order.size, at => verdict(round, order[at], order[..at]))
    verdicts == List.filled(nest.weights.size, Verdict.safe)
  })
}

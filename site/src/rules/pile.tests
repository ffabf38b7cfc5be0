// Follows the crossings upward, one at a time.
fn can_climb(crossings: [Crossing], from: Stick, to: Stick) -> Bool {
  crossings.any(c => c.lower == from and (c.upper == to or can_climb(crossings, c.upper, to)))
}

test "a stick rests on just those that a chain of crossings leads up from" (
  crossings: List<Crossing>,
) {
  pile = Pile.of(crossings)
  for lower in 0..max_sticks {
    for upper in 0..max_sticks {
      expect pile.rests_on(upper, lower) == can_climb(pile.crossings, lower, upper)
    }
  }
}

test "a circle is refused, however long it is" {
  var pile = Pile.of([Crossing { upper: 1, lower: 0 }, Crossing { upper: 2, lower: 1 }])
  for lower in 0..3 { expect not pile.add(Crossing { upper: 0, lower }) }
  expect pile.add(Crossing { upper: 2, lower: 0 })
}

test "a crossing that's laid twice is there once" {
  crossing = Crossing { upper: 1, lower: 0 }
  expect Pile.of([crossing, crossing]).crossings == [crossing]
}

fn tower() -> Pile {
  Pile.of([
    Crossing { upper: 1, lower: 0 },
    Crossing { upper: 2, lower: 1 },
    Crossing { upper: 3, lower: 2 },
  ])
}

test "of the crossings in a circle, it's the last that's left out" {
  (first, last) = (Crossing { upper: 1, lower: 0 }, Crossing { upper: 0, lower: 1 })
  expect Pile.of([first, last]).crossings == [first]
}

test "rubbing out a line parts all that was joined by it alone" {
  rest = tower().without(Crossing { upper: 2, lower: 1 })
  expect rest.load(0).sticks() == [0, 1] and rest.load(2).sticks() == [2, 3]
}

test "a sum replaces what lay on a stick, and can't put its supports on it" {
  next = tower().with_load(1, Bundle.only(0).joined(Bundle.only(1)).joined(Bundle.only(4)))
  expect next.load(1).sticks() == [1, 4] and next.load(0).sticks() == [0, 1, 4]
  expect next.load(2).sticks() == [2, 3]
}

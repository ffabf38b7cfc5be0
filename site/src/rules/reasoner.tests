import ./pile { Crossing, Pile }
import ./samples { diamond }
import ./sticks { Bundle }

// Every way that four sticks can rest on each other.
fn every_pile() -> List<Pile> {
  var piles = [Pile()].list()
  for upper in first_sticks(4) {
    for lower in first_sticks(4) {
      for pile in copy piles {
        var next = copy pile
        if next.add(Crossing { upper, lower }) and not piles.any(it => has_same_loads(it, next)) {
          piles.push(next)
        }
      }
    }
  }

  piles
}

fn has_same_loads(one: Pile, other: Pile) -> Bool {
  first_sticks(4).all(stick => one.load(stick) == other.load(stick))
}

test "the reasoner allows just what some pile with the same readings has" {
  set_time_limit(120s)
  weights: Weights = each([1, 2, 3, 4], [1, 1, 1, 2])
  nests = every_pile().map(pile => Nest { weights, pile })
  expect nests.size == 219  // That's how many partial orders four things have.
  lifted = Bundle { bits: u16(each(0..16)) }.sticks()
  for nest in nests {
    readings = lifted.map(stick => nest.reading(stick))
    known = Knowledge.of(weights, readings)
    alike = nests.filter(other => readings.all(it => it == other.reading(it.stick)))
    for upper in known.sticks {
      for lower in known.sticks {
        expect known.allows(upper, lower) == alike.any(other => other.pile.rests_on(upper, lower))
      }
    }
  }
}

// Lifting stick 1 or 2 would settle the rest, but lifting stick 3 leaves those two in doubt.
test "a nest that needs a lucky lift isn't passed" {
  expect not never_has_to_guess(diamond(), [0], 2)
  expect never_has_to_guess(diamond(), [0], 3) and never_has_to_guess(diamond(), [0, 1], 2)
}

import ./pile { Crossing }
import ./samples { diamond, nest_of }

fn clues_after(nest: Nest, lifted: [Stick]) -> List<Clue> {
  deduce(nest.weights, lifted.map(stick => nest.reading(stick)))
}

test "a sum can have several ways, and another reading picks the true one" {
  nest = nest_of([1, 2, 3, 5, 20], [(1, 4), (2, 4), (0, 3)])
  expect clues_after(nest, [4])[0].ways.map(way => way.sticks()) == [[1, 2, 4], [3, 4]]

  // Stick 3 carries stick 0, which wouldn't fit in the first reading.
  expect clues_after(nest, [4, 3])[0].ways.map(way => way.sticks()) == [[1, 2, 4]]
}

test "sticks that always came up together are in doubt until a lift parts them" {
  nest = diamond()
  expect find_doubt(clues_after(nest, [0]), 1, nest.sticks()) == 2
  expect find_doubt(clues_after(nest, [0]), 0, nest.sticks()) is none
  expect not are_enough(clues_after(nest, [0]), nest.sticks())
  expect are_enough(clues_after(nest, [0, 1]), nest.sticks())
  expect safe_stick(clues_after(nest, [0, 1]), nest.sticks()) == 3
}

test "no real crossing is ruled out, even when sticks weigh the same" (
  crossings: List<Crossing>,
  lifted: Bundle,
) {
  nest = Nest { weights: [1, 1, 2, 5, 5, 9, 17, 30, 60, 99], pile: Pile.of(crossings) }
  clues = clues_after(nest, lifted.sticks())
  for crossing in nest.pile.crossings {
    expect could_rest_on(clues, crossing.upper, crossing.lower)
  }
}

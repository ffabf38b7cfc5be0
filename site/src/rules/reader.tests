import ./builder { Puzzle, build }
import ./roofs { Roof }
import ./round { Seed }

test "with the lifts that the help asks for, every order that it allows clears the nest" (
  roof: Roof,
  seed: Seed,
) {
  set_time_limit(120s)
  Puzzle { nest, ribbons } = build(roof, seed)
  expect help_always_clears(nest, ribbons, roof.lifts)
}

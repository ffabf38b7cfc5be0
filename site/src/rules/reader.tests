import ./builder { Puzzle, build }
import ./roofs { Roof }
import ./round { Round, Seed }
import ./samples { alder, birch, cedar, dogwood, elm, fir, gorse }

test "with the lifts that the help asks for, every order that it allows clears the nest" (
  roof: Roof,
  seed: Seed,
) {
  set_time_limit(120s)
  Puzzle { nest, ribbons } = build(roof, seed)
  expect help_always_clears(nest, ribbons, roof.lifts)
}

test "with the lifts that the help asks for, and true marks, some plan is Safe throughout" (
  roof: Roof,
  seed: Seed,
) {
  set_time_limit(120s)
  expect always_has_a_safe_plan(build(roof, seed).nest, Round(roof, seed))
}

test "in Mill 0 the help allows just one order" {
  reader = Reader.of(build(:mill, 0).nest, [alder, dogwood])
  order: List<Stick> = [cedar, dogwood, birch, alder, elm]
  for at, stick in order { expect reader.choices(order[at..]) == [stick] }
}

test "in Inn 193 the help forbids an order that only one of the two ways allows" {
  nest = build(:inn, 193).nest
  reader = Reader.of(nest, [birch, dogwood, cedar])
  expect reader.known.stories.map(story => story[2].1).sorted()
    == [[alder, cedar, dogwood, elm, fir], [cedar, fir, gorse]]

  // With the wrong way marked, the count can't tell that Dogwood has to go before Cedar.
  wrong = reader.known.stories.first_where(it => it != reader.marks) else panic("there are two")
  misled = Reader { ..reader, marks: wrong }
  expect misled.rank(cedar) == misled.rank(dogwood) and nest.pile.rests_on(dogwood, cedar)
  expect misled.choices([birch, cedar, dogwood]) == [birch, dogwood]

  order: List<Stick> = [elm, alder, dogwood, gorse, fir, birch, cedar]
  for at, stick in order { expect reader.choices(order[at..]).has(stick) }
}

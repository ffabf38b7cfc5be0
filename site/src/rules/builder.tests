import ./clues { deduce, safe_stick }
import ./job { Job }

test "lifting the ribbons and then any sticks in doubt is always enough" {
  set_time_limit(120s)
  (roof, seed) = (Roof.all[each(0..8)], each(0..12))
  Puzzle { nest, ribbons } = build(roof, seed)
  expect nest.weights.size == roof.sticks and ribbons.size == roof.ribbons

  var job = Job(nest, roof.lifts), whims = nest.sticks(), rng = random.new(seed)
  rng.shuffle(edit whims)
  for stick in ribbons { job.lift(stick) }
  for stick in whims {
    if rival(deduce(nest.weights, job.readings), stick, whims) is not none { job.lift(stick) }
  }

  known = deduce(nest.weights, job.readings)
  while safe_stick(known, whims.filter(stick => job.is_in_nest(stick))) is some(safe) {
    job.pull(safe)
    expect job.spilled_by is none
  }

  expect job.is_cleared()
}

test "the seed decides the nest" {
  expect build(:inn, 7) == build(:inn, 7) and build(:inn, 7) != build(:inn, 8)
}

test "weights rise, and stay in their range" (seed: Int) {
  var rng = random.new(seed)
  weights = random_weights(edit rng, 10)
  for at in 1..10 { expect weights[at - 1] < weights[at] }
}

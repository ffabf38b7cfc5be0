import ./samples { diamond }

test "a stick that's held up by two routes is counted once" {
  var job = Job(diamond(), 4)
  for stick in 0..4 { job.lift(stick) }
  expect job.readings.map(it => it.total) == [39, 25, 31, 20]
}

test "a repeated lift costs nothing, and the lifts run out" {
  var job = Job(diamond(), 2)
  for stick in [1, 1, 7, 2, 3] { job.lift(stick) }
  expect job.readings.map(it => it.stick) == [1, 2] and job.lifts_left() == 0
}

test "the scale is put away once a stick has been taken" {
  var job = Job(diamond(), 2)
  job.pull(3)
  job.lift(0)
  expect job.readings.is_empty()
}

test "just the two careful orders clear a diamond" {
  order: List<Stick> = [each(0..4), each(0..4), each(0..4), each(0..4)]
  var job = Job(diamond(), 0)
  job.pull_in_order(order)
  expect job.is_cleared() == (order == [3, 1, 2, 0] or order == [3, 2, 1, 0])
}

test "a spill drops what was still on the stick, and ends the job" {
  var job = Job(diamond(), 0)
  job.pull_in_order([3, 0, 1])
  expect job.is_over() and job.spilled_by == 0
  expect job.fallen() == [1, 2] and job.taken == [3]
}

test "the pile is given out only once the job is over, however it ends" {
  order: List<Stick> = each([3, 1, 2, 0], [3, 1, 0])
  var job = Job(diamond(), 1)
  job.lift(0)
  for stick in order {
    expect job.uncovered() is none and job.fallen().is_empty()
    job.pull(stick)
  }

  expect job.uncovered() == diamond().pile
}

import ./reasoner { Knowledge }
import ./roofs { Roof }
import ./round { Seed }

test "doing as the sweep says clears any nest" {
  set_time_limit(120s)
  var round = Round(Roof.all[each(0..8)], each(100..110))
  for _ in 0..30 {
    if round.job.is_over() { break }
    match advise(round, round.job.is_untouched()) {
      :lift_ribbon(stick) | :lift_in_doubt(stick, _) => round.job.lift(stick)
      :draw(stick, load) => round.drawing = round.drawing.with_load(stick, load)
      :pull(stick, _) => round.job.pull(stick)
      :guess => break
    }
  }

  expect round.job.is_cleared()
}

// Alder can't be under Elm here, though it takes Cedar's reading and Elm's together to see that.
test "the sweep doesn't name a doubt that the readings have settled" {
  var round = Round(:castle, 234_845)
  for stick in [2, 3, 4, 1] { round.job.lift(stick) }
  known = Knowledge.of(round.job.weights(), round.job.readings)
  expect not known.are_in_doubt(0, 4) and known.are_in_doubt(0, 5)
  expect advise(round, false) == :lift_in_doubt(0, 5)
}

test "whatever was lifted after the ribbons, the sweep doubts just what a perfect player would" (
  roof: Roof,
  seed: Seed,
  extra: Stick?,
) {
  set_time_limit(120s)
  var round = Round(roof, seed)
  for stick in copy round.ribbons { round.job.lift(stick) }
  if extra is some(stick) { round.job.lift(stick) }
  known = Knowledge.of(round.job.weights(), round.job.readings)
  has_doubt = known.sticks.any(
    stick => round.job.can_lift(stick)
      and known.sticks.any(other => known.are_in_doubt(stick, other))
  )
  if advise(round, false) is :lift_in_doubt(stick, other) {
    expect known.are_in_doubt(stick, other)
  } else {
    expect not has_doubt or known.safe_order().size == roof.sticks
  }
}

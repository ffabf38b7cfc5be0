import ./roofs { Roof }

test "doing as the sweep says clears any nest" {
  set_time_limit(120s)
  var round = Round(Roof.all[each(0..8)], each(100..110))
  for _ in 0..30 {
    if round.job.is_over() { break }
    match advise(round, round.job.is_untouched()) {
      :lift_ribbon(stick) | :lift_in_doubt(stick, _) => round.job.lift(stick)
      :draw(stick, load) => round.drawing = round.drawing.with_load(stick, load)
      :pull(stick, _) => round.job.pull(stick)
      :guess => break
    }
  }

  expect round.job.is_cleared()
}

// Tries every nest that a link can name. It takes about 40 minutes on four cores, so `stet test`
// doesn't run it. Run it after any change to the builder, the clues, the sweep, the verdicts or the
// help's rule:
//
//     stet build slow/every_nest.stet -o tmp/every_nest && tmp/every_nest
import parallel
import /site/src/rules/advice { advise }
import /site/src/rules/builder { build }
import /site/src/rules/reader { always_has_a_safe_plan, help_always_clears }
import /site/src/rules/reasoner { never_has_to_guess }
import /site/src/rules/roofs { Roof }
import /site/src/rules/round { Round, Seed, seed_count }

fn is_fair(roof: Roof, seed: Seed) -> Bool {
  puzzle = build(roof, seed)
  never_has_to_guess(puzzle.nest, puzzle.ribbons, roof.lifts)
    and help_always_clears(puzzle.nest, puzzle.ribbons, roof.lifts)
    and always_has_a_safe_plan(puzzle.nest, Round(roof, seed))
}

fn sweep_clears(roof: Roof, seed: Seed) -> Bool {
  var round = Round(roof, seed)
  while not round.job.is_over() {
    match advise(round, false) {
      :lift_ribbon(stick) | :lift_in_doubt(stick, _) => round.job.lift(stick)
      :pull(stick, _) => round.job.pull(stick)
      :draw(_, _) | :guess => return false
    }
  }

  round.job.is_cleared()
}

fn main() -> u8 {
  var status: u8 = 0
  for roof in Roof.all {
    passes = parallel.filled_by(
      seed_count,
      seed => is_fair(roof, Seed(seed)) and sweep_clears(roof, Seed(seed)),
    )
    if passes.find(false) is some(seed) {
      Console.print("{roof.title}: {passes.count(it => not it)} nests fail, starting with {seed}.")
      status = 1
    } else {
      Console.print("{roof.title}: all {passes.size} nests pass.")
    }
  }

  status
}

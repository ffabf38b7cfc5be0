// Leaving one nest for another, by choosing a roof or by following a link.
import router
import ./keeping
import ./links { linked_nest }
import ./question
import ./rules/roofs { Roof }
import ./rules/round { Round, Seed, seed_count }

pub action climb(roof: Roof) {
  skip if running

  await move_to(roof, Random.below(seed_count))
}

task follow_link {
  (roof, seed) = linked_nest() else return
  if not is_at(roof, seed) { await move_to(roof, seed) }

  // If the link stayed in the address, a reload would go back to its nest from a later one.
  router.replace("/")
}

fn move_to(roof: Roof, seed: Seed) {
  keeping.catch_up()
  while keeping.round.has_work_to_lose() {
    (asked_roof, asked_seed) = (keeping.round.roof, keeping.round.seed)
    if not await question.agrees_to_leave() { return }

    // Another tab may have changed nests meanwhile, and the answer was only about the old one.
    keeping.catch_up()
    if is_at(asked_roof, asked_seed) { break }
    if is_at(roof, seed) { return }
  }

  begin(roof, seed)
}

fn is_at(roof: Roof, seed: Seed) -> Bool {
  keeping.round.roof == roof and keeping.round.seed == seed
}

// The nest is built before the move, since that takes time, in which another tab could save.
fn begin(roof: Roof, seed: Seed) { keeping.replace_round(Round(roof, seed)) }

// One attempt at one nest.
import ./builder { Puzzle, build }
import ./job { Job }
import ./pile { Pile }
import ./roofs { Roof }
import ./sticks { Stick }

pub const seed_count = 1_000_000

pub type Seed = Int where 0 <= it < seed_count

pub data Round {
  roof: Roof,
  seed: Seed,
  ribbons: List<Stick>,
  job: Job,
  drawing: Pile = Pile(),
  had_hint: Bool = false,
}

pub fn Round.new(roof: Roof, seed: Seed) -> Round {
  Puzzle { nest, ribbons } = build(roof, seed)
  Round { roof, seed, ribbons, job: Job(nest, roof.lifts) }
}

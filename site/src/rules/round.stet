// One attempt at one nest.
import ./builder { Puzzle, build }
import ./fairness { needs_no_luck }
import ./job { Job }
import ./pile { Pile }
import ./plan { Plan }
import ./roofs { Roof }
import ./sticks { Stick }

pub const seed_count = 1_000_000

pub type Seed = Int where 0 <= it < seed_count

pub data Round {
  roof: Roof,
  seed: Seed,
  ribbons: List<Stick>,
  job: Job,
  drawing: Pile = Pile(),
  plan: Plan = Plan(),
  had_hint: Bool = false,
  is_scale_away: Bool = false,
}

pub fn Round.new(roof: Roof, seed: Seed) -> Round {
  // It has the nest that its roof and seed name, and nothing has been done to it yet.
  claim result.roof == roof and result.seed == seed
  claim build(roof, seed) == Puzzle { nest: result.job.hidden(), ribbons: result.ribbons }
  claim result.job.weights().size == roof.sticks and result.job.lifts_allowed == roof.lifts
  claim result.job.readings.is_empty() and result.job.is_untouched()
  claim result.drawing.crossings.is_empty() and not result.had_hint and not result.is_scale_away
  claim result.plan.sticks.is_empty()

  // You never have to guess.
  claim result.ribbons.size <= result.job.lifts_allowed
    and needs_no_luck(
      result.job.hidden(),
      result.ribbons,
      result.job.lifts_allowed - result.ribbons.size,
    )

  Puzzle { nest, ribbons } = build(roof, seed)
  Round { roof, seed, ribbons, job: Job(nest, roof.lifts) }
}

pub fn Round.has_work_to_lose(self) -> Bool {
  not @job.is_over()
    and not (@job.readings.is_empty()
      and @job.taken.is_empty()
      and @drawing.crossings.is_empty()
      and @plan.sticks.is_empty())
}

// A stick that comes away leaves the plan. One that spills the nest stays in it.
pub fn Round.pull(edit self, stick: Stick) {
  claim identical(self, Round { ..old self, job: @job, plan: @plan })
  claim @plan.sticks
    == if @job.taken.has(stick) {
      (old @plan.sticks).filter(other => other != stick)
    } else {
      old @plan.sticks
    }

  claim if @job.taken.has(stick) and (old @plan.sticks).first() == stick {
    @plan.sticks == (old @plan.sticks)[1..]
  }

  @job.pull(stick)
  if @job.taken.has(stick) { @plan.remove(stick) }
}

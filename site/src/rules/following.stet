// Taking sticks by the plan.
import ./round { Round }
import ./verdicts { verdict }

pub fn can_follow(round: Round) -> Bool {
  first = round.plan.sticks.first() else return false
  verdict(round, first, []) is :safe
}

// Takes the planned sticks in order, until the plan ends or the next isn't Safe.
pub fn follow(edit round: Round) {
  spec before = old round
  spec order = before.plan.sticks
  spec is_in_play = before.job.spilled_by is none
    and every stick in order { before.job.is_in_nest(stick) }

  // It never spills the nest, whatever is drawn or planned.
  claim round.job.spilled_by == before.job.spilled_by

  // It goes on for as long as it can.
  claim if is_in_play { not can_follow(round) }

  // It takes only the sticks at the head of the plan, and changes nothing else.
  claim if is_in_play {
    round.job.taken + round.plan.sticks == before.job.taken + order
  }

  claim identical(round, Round { ..before, job: round.job, plan: round.plan })
  claim round.job.readings == before.job.readings

  for at, stick in copy round.plan.sticks {
    invariant round.job.spilled_by == before.job.spilled_by
    invariant if is_in_play {
      round.job.taken == before.job.taken + order[..at] and round.plan.sticks == order[at..]
    }

    if verdict(round, stick, []) is not :safe { return }
    round.pull(stick)
  }
}

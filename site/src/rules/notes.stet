// What the player has written in the notebook, which is all that Undo can take back.
import extra/undo { History }
import ./pile { Pile }
import ./plan { Plan }
import ./round { Round }

pub data Notes { drawing: Pile, plan: Plan }

pub fn Notes.of(round: Round) -> Notes { Notes { drawing: round.drawing, plan: round.plan } }

// Goes back to the last notes that differ from the round's. A change that concerned only sticks
// that have since been taken leaves nothing to take back, so it's passed over.
pub fn step_back(edit history: History<Notes>, round: Round) -> Notes? {
  // It never returns a taken stick to the plan.
  claim if result is some(notes) {
    notes != Notes.of(round) and every stick in notes.plan.sticks { round.job.is_in_nest(stick) }
  }

  var earlier = Notes.of(round)
  while history.undo(edit earlier) {
    earlier.plan = Plan.within(earlier.plan.sticks, round.job)
    if earlier != Notes.of(round) { return earlier }
  }

  none
}

pub fn has_step_back(take history: History<Notes>, round: Round) -> Bool {
  step_back(edit history, round) is not none
}

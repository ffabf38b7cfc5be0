// What the chimney sweep would do next. He knows only what the player does.
import ./clues { Clue, are_enough, are_true_of, deduce, rival, safe_stick }
import ./job { Job }
import ./round { Round }
import ./sticks { Bundle, Stick }

pub type Advice =
  | lift_ribbon(stick: Stick)
  | lift_in_doubt(stick: Stick, rival: Stick)
  | draw(stick: Stick, load: Bundle)
  | pull(stick: Stick, came_up_with: List<Stick>)
  | guess

pub fn advise(round: Round, is_weighing: Bool) -> Advice {
  // He only advises a lift that can be made, which is never once a stick has been taken.
  claim if result is :lift_ribbon(stick) | :lift_in_doubt(stick, _) {
    round.job.can_lift(stick) and round.job.taken.is_empty()
  }

  // A stick that he calls safe has nothing on it.
  claim if result is :pull(stick, _) {
    round.job.is_in_nest(stick) and not round.job.is_burdened(stick)
  }

  known = deduce(round.job.weights(), round.job.readings)
  lift = next_lift(round, known)
  if lift is some(:lift_ribbon(stick)) { return :lift_ribbon(stick) }
  if is_weighing and undrawn_load(round, known) is some(advice) { return advice }
  if lift is some(advice) { return advice }
  stick = certainly_free(round.job) else return :guess
  lifts_with_it = known.filter(clue => clue.ways.all(way => way.has(stick)))
  :pull(stick, lifts_with_it.map(clue => clue.stick))
}

fn certainly_free(job: Job) -> Stick? {
  // A stick that the sweep calls safe never spills the nest.
  claim if result is some(stick) { job.is_in_nest(stick) and not job.is_burdened(stick) }

  left = job.sticks().filter(stick => job.is_in_nest(stick))
  known = deduce(job.weights(), job.readings)
  prove are_true_of(known, job.hidden().pile)
  prove every stick: Stick { left.has(stick) == job.is_in_nest(stick) }
  safe_stick(known, left)
}

fn next_lift(round: Round, known: [Clue]) -> Advice? {
  sticks = round.job.sticks()
  if are_enough(known, sticks) { return none }
  for stick in round.ribbons {
    if round.job.can_lift(stick) { return :lift_ribbon(stick) }
  }

  for stick in sticks {
    if round.job.can_lift(stick) and rival(known, stick, sticks) is some(other) {
      return :lift_in_doubt(stick, other)
    }
  }

  none
}

fn undrawn_load(round: Round, known: [Clue]) -> Advice? {
  clue =
    try known.first_where(it => it.ways.size == 1 and it.ways[0] != round.drawing.load(it.stick))
  :draw(clue.stick, clue.ways[0])
}

// The sweep can't see under the moss: he says the same of any two rounds that look alike.
pub proof fn advice_ignores_the_pile(one: Round, other: Round, is_weighing: Bool) {
  require one.job.looks_like(other.job)
  require one.ribbons == other.ribbons, one.drawing == other.drawing
  claim advise(one, is_weighing) == advise(other, is_weighing)
}

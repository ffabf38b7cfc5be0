// What the chimney sweep would do next. He knows only what the player does.
import ./clues { Clue, are_enough, are_true_of, safe_stick }
import ./doubts { is_possible, find_real_doubt }
import ./evidence { clues_of }
import ./job { Job }
import ./round { Round }
import ./sticks { Bundle, Stick }

pub type Advice =
  | lift_ribbon(stick: Stick)
  | lift_in_doubt(stick: Stick, other: Stick)
  | draw(stick: Stick, load: Bundle)
  | pull(stick: Stick, came_up_with: List<Stick>)
  | guess

pub fn advise(round: Round, is_weighing: Bool) -> Advice {
  claim terminates

  // He only advises a lift that can be made, which is never once a stick has been taken.
  claim if result is :lift_ribbon(stick) | :lift_in_doubt(stick, _) {
    round.job.can_lift(stick) and round.job.taken.is_empty()
  }

  claim if result is :lift_ribbon(stick) { round.ribbons.has(stick) }

  // The doubt that he names is real: the readings could come from a nest with either stick on top.
  claim if result is :lift_in_doubt(stick, other) {
    is_possible(round.job.weights(), round.job.readings, stick, other)
      and is_possible(round.job.weights(), round.job.readings, other, stick)
  }

  // The load that he says to draw is what really came up in a lift, and isn't drawn yet.
  claim if result is :draw(stick, load) {
    is_weighing
      and round.job.is_lifted(stick)
      and load == round.job.hidden().pile.load(stick)
      and load != round.drawing.load(stick)
  }

  // A stick that he calls safe has nothing on it.
  claim if result is :pull(stick, _) {
    round.job.is_in_nest(stick) and not round.job.is_burdened(stick)
  }

  claim if result is :pull(stick, lifts) { is_sound_reason(round.job, stick, lifts) }

  known = clues_of(round.job)
  lift = next_lift(round, known)
  if lift is some(:lift_ribbon(stick)) { return :lift_ribbon(stick) }
  if is_weighing and undrawn_load(round, known) is some(advice) { return advice }
  if lift is some(advice) { return advice }
  (stick, lifts) = certainly_free(round.job, known) else return :guess
  :pull(stick, lifts)
}

// The stick really came up in each of these lifts, and no other that's left came up with them all.
// So if there are none, it's the last stick.
pub spec fn is_sound_reason(job: Job, stick: Stick, lifts: [Stick]) -> Bool {
  pile = job.hidden().pile
  (every lifted in lifts { job.is_lifted(lifted) and pile.load(lifted).has(stick) })
    and every other: Stick {
      if other != stick and job.is_in_nest(other) {
        any lifted in lifts { not pile.rests_on(other, lifted) }
      }
    }
}

// A stick that's safe to take, and the lifts that it's sure to have come up in.
fn certainly_free(job: Job, known: [Clue]) -> (Stick, List<Stick>)? {
  proved require are_true_of(known, job.hidden().pile)
  proved require every clue in known { job.is_lifted(clue.stick) }
  claim if result is some((stick, _)) { job.is_in_nest(stick) and not job.is_burdened(stick) }
  claim if result is some((stick, lifts)) { is_sound_reason(job, stick, lifts) }

  left = job.sticks().filter(stick => job.is_in_nest(stick))
  prove every stick: Stick { left.has(stick) == job.is_in_nest(stick) }
  stick = try safe_stick(known, left)
  lifts = known.filter(clue => clue.ways.all(way => way.has(stick))).map(clue => clue.stick)
  prove every clue in known {
    if clue.ways.all(way => way.has(stick)) { lifts.has(clue.stick) }
  }

  prove every other in left {
    if other != stick {
      any lifted in lifts { not job.hidden().pile.rests_on(other, lifted) }
    }
  } by {
    if known.first_where(clue => clue.rules_out(other, stick)) is some(clue) {
      prove lifts.has(clue.stick) and not job.hidden().pile.rests_on(other, clue.stick)
    }
  }

  (stick, lifts)
}

fn next_lift(round: Round, known: [Clue]) -> Advice? {
  sticks = round.job.sticks()
  if are_enough(known, sticks) { return none }
  for stick in round.ribbons {
    if round.job.can_lift(stick) { return :lift_ribbon(stick) }
  }

  for stick in sticks {
    if round.job.can_lift(stick)
        and find_real_doubt(round.job.weights(), round.job.readings, known, stick) is some(other) {
      return :lift_in_doubt(stick, other)
    }
  }

  none
}

fn undrawn_load(round: Round, known: [Clue]) -> Advice? {
  clue =
    try known.first_where(it => it.ways.size == 1 and it.ways[0] != round.drawing.load(it.stick))
  :draw(clue.stick, clue.ways[0])
}

// The sweep can't see under the moss: he says the same of any two rounds that look alike.
pub proof fn advice_ignores_the_pile(one: Round, other: Round, is_weighing: Bool) {
  require one.job.looks_like(other.job)
  require one.ribbons == other.ribbons, one.drawing == other.drawing
  claim advise(one, is_weighing) == advise(other, is_weighing)
}

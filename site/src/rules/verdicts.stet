// Checks the player's reasoning about a stick. It knows only what the player does.
import ./doubts { can_imagine, is_possible }
import ./evidence { clues_of }
import ./job { Job }
import ./nest { Reading }
import ./round { Round }
import ./sticks { Stick }

// All but the last have the rivals that are at fault.
pub type Verdict =
  | blocked(rivals: List<Stick>)
  | unsure(rivals: List<Stick>)
  | check_sums(rivals: List<Stick>)
  | safe

// The ways in which a rival can be at fault, in the order that a verdict looks for them.
type Fault = drawn_on_it | not_ruled_out | could_be_on_it

fn verdict_for(fault: Fault, take rivals: List<Stick>) -> Verdict {
  match fault {
    :drawn_on_it => :blocked(rivals)
    :not_ruled_out => :unsure(rivals)
    :could_be_on_it => :check_sums(rivals)
  }
}

pub spec fn Verdict.named(self) -> List<Stick> {
  match self {
    :blocked(rivals) | :unsure(rivals) | :check_sums(rivals) => rivals
    :safe => []
  }
}

// The verdict on taking `stick` once the `earlier` ones have gone.
pub fn verdict(round: Round, stick: Stick, earlier: [Stick]) -> Verdict {
  spec job = round.job

  // It's the first that fits, and it names every rival at fault and nothing else.
  claim (result is :safe) == result.named().is_empty()
  claim every other: Stick {
    if is_rival(job, other, stick, earlier) {
      is_named = result.named().has(other)
      is_drawn_on = round.drawing.rests_on(other, stick)
      is_cleared = is_ruled_out(round, other, stick)
      match result {
        :blocked(_) => is_named == is_drawn_on
        :unsure(_) => not is_drawn_on and is_named == not is_cleared
        :check_sums(_) | :safe => not is_drawn_on
          and is_cleared
          and is_named == is_possible(job.weights(), job.readings, other, stick)
      }
    } else {
      not result.named().has(other)
    }
  }

  // Whatever is drawn, nothing but the earlier sticks really rests on a Safe one.
  claim if result is :safe {
    every upper: Stick {
      if job.is_in_nest(upper) and job.hidden().pile.rests_on(upper, stick) { earlier.has(upper) }
    }
  }

  rivals = rivals_of(round.job, stick, earlier)
  for at, fault in Fault.all {
    invariant every rival in rivals { has_none_of(round, rival, stick, at) }

    named = at_fault(round, stick, rivals, fault)
    if not named.is_empty() { return verdict_for(fault, named) }
  }

  :safe
}

// The sticks that could fall if this one were taken now, as far as the player has worked out. A
// verdict stops at the first kind of fault that it finds, but this has the rivals with any kind.
pub fn could_fall(round: Round, stick: Stick) -> List<Stick> {
  spec job = round.job

  claim every other: Stick {
    result.has(other)
      == (job.is_in_nest(stick)
        and is_rival(job, other, stick, [])
        and (round.drawing.rests_on(other, stick)
          or not is_ruled_out(round, other, stick)
          or is_possible(job.weights(), job.readings, other, stick)))
  }

  // Whatever is drawn, it leaves out no stick that really would fall.
  claim every upper: Stick {
    if job.is_in_nest(upper) and job.hidden().pile.rests_on(upper, stick) { result.has(upper) }
  }

  if not round.job.is_in_nest(stick) { return [] }
  rivals = rivals_of(round.job, stick, [])
  var faultless = copy rivals
  for at, fault in Fault.all {
    invariant every rival: Stick {
      faultless.has(rival) == (rivals.has(rival) and has_none_of(round, rival, stick, at))
    }

    named = at_fault(round, stick, faultless, fault)
    faultless.retain(rival => not named.has(rival))
  }

  rivals.filter(rival => not faultless.has(rival))
}

// Nothing could fall just when the stick is Safe at the head of the plan.
pub proof fn only_a_safe_stick_risks_nothing(round: Round, stick: Stick) {
  require round.job.is_in_nest(stick)
  claim could_fall(round, stick).is_empty() == (verdict(round, stick, []) is :safe)

  (at_risk, named) = (could_fall(round, stick), verdict(round, stick, []).named())
  if named.first() is some(rival) { prove at_risk.has(rival) }
  if at_risk.first() is some(rival) { prove at_risk.has(rival) and not named.is_empty() }
}

// A stick's rivals are the others that would still be in the nest at its turn.
fn rivals_of(job: Job, stick: Stick, earlier: [Stick]) -> List<Stick> {
  claim every other: Stick { result.has(other) == is_rival(job, other, stick, earlier) }

  job.sticks().filter(other => other != stick and job.is_in_nest(other) and not earlier.has(other))
}

// Those of these rivals that have this fault.
fn at_fault(round: Round, stick: Stick, rivals: [Stick], fault: Fault) -> List<Stick> {
  claim every rival: Stick {
    result.has(rival) == (rivals.has(rival) and has_fault(round, rival, stick, fault))
  }

  (weights, readings) = (round.job.weights(), round.job.readings)
  match fault {
    :drawn_on_it => rivals.filter(rival => round.drawing.rests_on(rival, stick))
    :not_ruled_out =>
      rivals.filter(rival => not readings.any(card => rules_out(round, card, rival, stick)))
    :could_be_on_it => {
      known = clues_of(round.job)
      rivals.filter(rival => can_imagine(weights, readings, known, rival, stick))
    }
  }
}

fn rules_out(round: Round, card: Reading, rival: Stick, stick: Stick) -> Bool {
  load = round.drawing.load(card.stick)
  load.weight(round.job.weights()) == card.total
    and load.has(stick)
    and not round.drawing.rests_on(rival, card.stick)
}

spec fn is_rival(job: Job, other: Stick, stick: Stick, earlier: [Stick]) -> Bool {
  other != stick and job.is_in_nest(other) and not earlier.has(other)
}

spec fn has_fault(round: Round, rival: Stick, stick: Stick, fault: Fault) -> Bool {
  match fault {
    :drawn_on_it => round.drawing.rests_on(rival, stick)
    :not_ruled_out => not is_ruled_out(round, rival, stick)
    :could_be_on_it => is_possible(round.job.weights(), round.job.readings, rival, stick)
  }
}

// The rival has none of the first `count` faults.
spec fn has_none_of(round: Round, rival: Stick, stick: Stick, count: Int) -> Bool {
  every fault: Fault {
    Int(fault) >= count or not has_fault(round, rival, stick, fault)
  }
}

// Some card adds up, has the stick hooked or marked, and doesn't have the rival marked.
spec fn is_ruled_out(round: Round, rival: Stick, stick: Stick) -> Bool {
  any card in round.job.readings {
    round.drawing.load(card.stick).weight(round.job.weights()) == card.total
      and (stick == card.stick or round.drawing.rests_on(stick, card.stick))
      and not round.drawing.rests_on(rival, card.stick)
  }
}

// Verdicts can't see under the moss: they're the same in any two rounds that look alike.
pub proof fn verdicts_ignore_the_pile(one: Round, other: Round, stick: Stick, earlier: [Stick]) {
  require one.job.looks_like(other.job), one.drawing == other.drawing
  claim verdict(one, stick, earlier) == verdict(other, stick, earlier)
}

// Nor can the question that's asked before a stick is taken.
pub proof fn questions_ignore_the_pile(one: Round, other: Round, stick: Stick) {
  require one.job.looks_like(other.job), one.drawing == other.drawing
  claim could_fall(one, stick) == could_fall(other, stick)
}

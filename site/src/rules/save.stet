// A round as it's kept in the browser. Only the moves are kept, and they're played again through
// the rules, so a save that has been tampered with can't break them.
import json { Json }
import ./builder { build }
import ./pile { Crossing, Pile, crossings_make_the_pile }
import ./plan { Plan }
import ./roofs { Roof }
import ./round { Round, Seed }
import ./sticks { Stick }

pub data Save {
  roof: Roof,
  seed: Seed,
  lifted: List<Stick> = [],
  pulled: List<Stick> = [],
  drawn: List<Crossing> = [],
  had_hint: Bool = false,
  is_scale_away: Bool = false,
  planned: List<Stick> = [],
}

pub Save is Json

pub fn Save.of(round: Round) -> Save {
  Save {
    roof: round.roof,
    seed: round.seed,
    lifted: round.job.lifted(),
    pulled: round.job.pulled(),
    drawn: round.drawing.crossings,
    had_hint: round.had_hint,
    is_scale_away: round.is_scale_away,
    planned: round.plan.sticks,
  }
}

pub fn Save.replayed(self) -> Round {
  // A round comes back just as it was saved, so a reload gives back no lift, spill or hint, and
  // doesn't move the scale.
  claim every played: Round {
    if Save.of(played) returns save {
      if save == self and is_on_its_own_nest(played) { result == played }
    }
  }

  // Whatever a save says, it can't bring in another nest, more lifts or a stick that isn't there.
  claim is_on_its_own_nest(result)

  var round = Round(@roof, @seed)
  round.job.lift_in_order(@lifted)
  round.job.pull_in_order(@pulled)
  round.drawing = redrawn(@drawn, @roof.sticks)
  round.plan = Plan.within(@planned, round.job)
  round.had_hint = @had_hint
  round.is_scale_away = @is_scale_away
  round
}

fn redrawn(drawn: [Crossing], count: Size) -> Pile {
  claim every c in result.crossings { c.upper < count and c.lower < count }
  claim every drawing: Pile {
    if drawing.crossings == drawn and every c in drawn { c.upper < count and c.lower < count } {
      result == drawing
    }
  } by {
    crossings_make_the_pile(drawing)
  }

  in_nest = drawn.filter(it => max(it.upper, it.lower) < count)
  prove if every c in drawn { c.upper < count and c.lower < count } { in_nest == drawn }
  Pile.of(in_nest)
}

// It has the nest and the lifts that its roof and seed name, draws only that nest's sticks, and
// plans only those that are still in it.
spec fn is_on_its_own_nest(round: Round) -> Bool {
  puzzle = build(round.roof, round.seed)
  round.job.hidden() == puzzle.nest
    and round.ribbons == puzzle.ribbons
    and round.job.lifts_allowed == round.roof.lifts
    and (every stick in round.plan.sticks { round.job.is_in_nest(stick) })
    and every c in round.drawing.crossings {
      c.upper < round.roof.sticks and c.lower < round.roof.sticks
    }
}

test "an edited save can't plan a stick twice, or one that isn't in the nest" {
  save = Save { roof: :forge, seed: 5, pulled: [3], planned: [2, 3, 7, 0, 2] }
  expect save.replayed().plan.sticks == [2, 0]
}

test "a planned stick leaves the plan if it comes away, and not if it spills the nest" {
  var round = Save { roof: :forge, seed: 5, planned: [0, 3, 2] }.replayed()
  for stick in [3, 0] { round.pull(stick) }
  expect round.job.spilled_by == 0 and round.plan.sticks == [0, 2]
  expect Save.of(round).replayed() == round
}

test "any save gives a round that saves and loads unchanged" (save: Save) {
  set_time_limit(120s)
  round = save.replayed()
  expect Save.of(round).replayed() == round
}

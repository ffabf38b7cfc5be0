// A round as it's kept in the browser. Only the moves are kept, and they're played again through
// the rules, so a save that has been tampered with can't break them.
import json { Json }
import ./pile { Crossing, Pile }
import ./roofs { Roof }
import ./round { Round, Seed }
import ./sticks { Stick }

pub data Save {
  roof: Roof,
  seed: Seed,
  lifted: List<Stick> = [],
  pulled: List<Stick> = [],
  drawn: List<Crossing> = [],
  had_hint: Bool = false,
}

pub Save is Json

pub fn Save.of(round: Round) -> Save {
  var pulled = round.job.taken
  if round.job.spilled_by is some(stick) { pulled.push(stick) }
  Save {
    roof: round.roof,
    seed: round.seed,
    lifted: round.job.readings.map(reading => reading.stick),
    pulled,
    drawn: round.drawing.crossings,
    had_hint: round.had_hint,
  }
}

pub fn Save.replayed(self) -> Round {
  var round = Round(@roof, @seed)
  for stick in @lifted { round.job.lift(stick) }
  round.job.pull_in_order(@pulled)
  round.drawing = Pile.of(@drawn.filter(it => max(it.upper, it.lower) < @roof.sticks))
  round.had_hint = @had_hint
  round
}

test "any save gives a round that saves and loads unchanged" (save: Save) {
  set_time_limit(120s)
  round = save.replayed()
  expect Save.of(round).replayed() == round
}

// The stork leaves up to three feathers for a nest that's moved.
import ./round { Round }

pub table Feather | title: Str {
  moved           | "Nest moved"
  drawn           | "Drawing adds up"
  unaided         | "No hints"
}

pub fn earned(round: Round) -> List<Feather> {
  if not round.job.is_cleared() { return [] }
  Feather.all.filter(feather => match feather {
    :moved => true
    :drawn => explains_readings(round)
    :unaided => not round.had_hint
  })
}

fn explains_readings(round: Round) -> Bool {
  (readings, weights) = (round.job.readings, round.job.weights())
  not readings.is_empty()
    and readings.all(it => round.drawing.load(it.stick).weight(weights) == it.total)
}

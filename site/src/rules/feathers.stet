// The stork leaves up to three feathers for a nest that's moved.
import ./round { Round }

pub table Feather | title: Str {
  moved           | "Nest moved"
  drawn           | "Drawing adds up"
  unaided         | "No hints"
}

pub fn earned(round: Round) -> List<Feather> {
  spec job = round.job
  spec weights = job.weights()
  spec is_moved = every stick in 0..weights.size { job.taken.has(stick) }
  spec adds_up = every reading in job.readings {
    reading.total == range_list(0, weights.size).sum(stick => {
      if round.drawing.load(reading.stick).has(stick) { weights[stick] } else { 0 }
    })
  }

  claim result.has(:moved) == is_moved
  claim result.has(:drawn) == (is_moved and not job.readings.is_empty() and adds_up)
  claim result.has(:unaided) == (is_moved and not round.had_hint)

  // A roof's score is the size of this list, so no feather may be in it twice.
  claim every later in 0..result.size {
    every earlier in 0..later { result[earlier] != result[later] }
  }

  // A spill earns nothing, and a drawing of what really came up is never marked wrong.
  claim if job.spilled_by is not none { result.is_empty() }
  claim if is_moved and not job.readings.is_empty() and every reading in job.readings {
    round.drawing.load(reading.stick) == job.hidden().pile.load(reading.stick)
  } {
    result.has(:drawn)
  }

  if not round.job.is_cleared() { return [] }
  Feather.all.filter(feather => match feather {
    :moved => true
    :drawn => explains_readings(round)
    :unaided => not round.had_hint
  })
}

fn explains_readings(round: Round) -> Bool {
  (readings, weights) = (round.job.readings, round.job.weights())
  not readings.is_empty()
    and readings.all(it => round.drawing.load(it.stick).weight(weights) == it.total)
}

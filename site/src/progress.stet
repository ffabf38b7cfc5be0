// The most feathers that the player has earned on each roof.
import json { Json }
import storage
import ./rules/roofs { Roof }

data Best { by_roof: Map<Text, Int> = Map() }
Best is Json

fn Best.on(self, roof: Roof) -> Int { @by_roof.get(roof.name) else 0 }

// A roof keeps its best, and no other roof's is changed.
fn Best.record(edit self, roof: Roof, feathers: Int) {
  claim @on(roof) == max(feathers, (old self).on(roof))
  claim every other: Roof {
    if other != roof { @on(other) == (old self).on(other) }
  }

  @by_roof[roof.name] = max(feathers, @on(roof))
}

// After a failed save, this tab's feathers are saved with the next that it wins, unless another tab
// has saved some first. Then they're lost at a reload. caution.stet compares this with the others.
live best = storage.slot("best", Best {})

pub fn feathers_on(roof: Roof) -> Int { @best.value.on(roof) }

pub fn record(roof: Roof, feathers: Int) { @best.change(it => it.record(roof, feathers)) }

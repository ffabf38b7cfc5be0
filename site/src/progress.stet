// The most feathers that the player has earned on each roof.
import json { Json }
import storage
import ./rules/roofs { Roof }

data Best { by_roof: Map<Text, Int> = Map() }
Best is Json

live best = storage.slot("best", Best {})

pub fn feathers_on(roof: Roof) -> Int { @best.value.by_roof.get(roof.name) else 0 }

pub fn record(roof: Roof, feathers: Int) {
  @best.change(it => it.by_roof[roof.name] = max(feathers, it.by_roof.get(roof.name) else 0))
}

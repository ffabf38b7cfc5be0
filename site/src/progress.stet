// The most feathers that the player has earned on each roof.
import storage
import ./rules/roofs { Roof }

live best = storage.slot("feathers", Map<Text, Int>())

pub fn feathers_on(roof: Roof) -> Int { @best.value.get(roof.name) else 0 }

pub fn record(roof: Roof, feathers: Int) {
  @best.change(it => it[roof.name] = max(feathers, it.get(roof.name) else 0))
}

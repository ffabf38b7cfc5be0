// Nests, and the names of their sticks, for the tests to share.
import ./nest { Nest }
import ./pile { Crossing, Pile }
import ./sticks { Stick, Weights }

pub const alder = 0
pub const birch = 1
pub const cedar = 2
pub const dogwood = 3
pub const elm = 4
pub const fir = 5
pub const gorse = 6

// Each pair is an upper stick and the one that it lies on.
pub fn nest_of(take weights: Weights, pairs: [(Stick, Stick)]) -> Nest {
  Nest { weights, pile: Pile.of(pairs.map(((upper, lower)) => Crossing { upper, lower })) }
}

// Sticks 1 and 2 lie on stick 0, and stick 3 lies across them both.
pub fn diamond() -> Nest { nest_of([3, 5, 11, 20], [(1, 0), (2, 0), (3, 1), (3, 2)]) }

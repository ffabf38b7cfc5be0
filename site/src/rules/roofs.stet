// The village's roofs, from the easiest to the hardest.
import json { Json }

// `most_ways` is the most sets of sticks that may add up to any one reading.
pub table Roof | title: Str | sticks: Size | ribbons: Size | lifts: Size | most_ways: Size {
  bakery       | "Bakery"   | 3            | 1             | 1           | 1
  forge        | "Forge"    | 4            | 1             | 2           | 1
  mill         | "Mill"     | 5            | 2             | 2           | 1
  school       | "School"   | 6            | 2             | 3           | 1
  inn          | "Inn"      | 7            | 2             | 3           | 2
  brewery      | "Brewery"  | 8            | 2             | 4           | 3
  abbey        | "Abbey"    | 9            | 3             | 4           | 3
  castle       | "Castle"   | 10           | 3             | 5           | 4
}

pub Roof is Json

pub fn Roof.next(self) -> Roof? { Roof.all.get(Int(self) + 1) }

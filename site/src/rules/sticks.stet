// Sticks, and sets of them.

pub const max_sticks = 10

// A stick is known by its place in its nest's list of weights.
pub type Stick = Int where 0 <= it < max_sticks
pub type Ounces = Int where 1 <= it <= 99
pub type Weights = List<Ounces> where it.size <= max_sticks

pub const bundle_count = 1 << max_sticks

// A set of sticks, with a bit for each. Building a nest compares many thousands of these.
pub data Bundle { bits: u16 = 0 } where bits < bundle_count

pub fn Bundle.only(stick: Stick) -> Bundle {
  claim every other: Stick { result.has(other) == (other == stick) }

  Bundle { bits: u16(1) << stick }
}

pub fn Bundle.has(self, stick: Stick) -> Bool { ((@bits >> stick) & 1) == 1 }

pub fn Bundle.joined(self, other: Bundle) -> Bundle {
  claim every stick: Stick { result.has(stick) == (@has(stick) or other.has(stick)) }

  Bundle { bits: @bits | other.bits }
}

pub fn Bundle.includes(self, other: Bundle) -> Bool {
  claim result == every stick: Stick {
    if other.has(stick) { @has(stick) }
  }

  (@bits | other.bits) == @bits
}

// Whether a nest of `count` sticks has all of these.
pub fn Bundle.is_within(self, count: Size) -> Bool {
  require count <= max_sticks
  claim result == every stick: Stick {
    if @has(stick) { stick < count }
  }

  (@bits >> count) == 0
}

pub fn Bundle.sticks(self) -> List<Stick> {
  claim every stick: Stick { result.has(stick) == @has(stick) }

  first_sticks(max_sticks).filter(stick => @has(stick))
}

// Each stick counts once, since a bundle can't have one twice.
pub fn Bundle.weight(self, weights: Weights) -> Int {
  claim result == range_list(0, weights.size).sum(at => if @has(at) { weights[at] } else { 0 })

  var total = 0
  for stick in 0..weights.size {
    if @has(stick) { total += weights[stick] }
  }

  total
}

// The sticks of a nest that has this many.
pub fn first_sticks(count: Size) -> List<Stick> {
  require count <= max_sticks
  claim result.size == count and every at, stick in result { stick == at }

  var sticks = List<Stick>()
  for stick in 0..count { sticks.push(stick) }

  sticks
}

expect Bundle.only(9).joined(Bundle.only(0)).sticks() == [0, 9]

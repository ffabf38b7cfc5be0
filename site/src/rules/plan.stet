// The order in which the player means to take some or all of the sticks.
import ./job { Job }
import ./sticks { Stick }

pub type Plan { pub readonly sticks: List<Stick> }
  // No stick is planned twice.
  claim every later in 0..@sticks.size {
    every earlier in 0..later { @sticks[earlier] != @sticks[later] }
  }

pub fn Plan.new() -> Plan {
  claim result.sticks.is_empty()

  Plan { sticks: [] }
}

// A stick that's listed twice keeps its first place.
pub fn Plan.of(order: [Stick]) -> Plan {
  claim every stick: Stick { result.sticks.has(stick) == order.has(stick) }
  claim every plan: Plan {
    if plan.sticks == order { result == plan }
  }

  var made = Plan()
  for at, stick in order {
    invariant every plan: Plan {
      if plan.sticks == order { made.sticks == order[..at] }
    }

    made.add(stick)
  }

  made
}

// Leaves out any stick that isn't in the nest.
pub fn Plan.within(planned: [Stick], job: Job) -> Plan {
  claim every stick in result.sticks { job.is_in_nest(stick) }
  claim every plan: Plan {
    if plan.sticks == planned and every stick in planned { job.is_in_nest(stick) } {
      result == plan
    }
  }

  in_nest = planned.filter(stick => job.is_in_nest(stick))
  Plan.of(in_nest)
}

pub fn Plan.add(edit self, stick: Stick) {
  claim @sticks == if (old @sticks).has(stick) { old @sticks } else { old @sticks + [stick] }

  if not @sticks.has(stick) { @sticks.push(stick) }
}

// The others close up, in the same order.
pub fn Plan.remove(edit self, stick: Stick) {
  claim @sticks == (old @sticks).filter(other => other != stick)
  claim if (old @sticks).first() == stick { @sticks == (old @sticks)[1..] }

  @sticks = @sticks.filter(other => other != stick)
}

// Afterward, `place` sticks come before this one.
pub fn Plan.move(edit self, stick: Stick, place: Size) {
  require @sticks.has(stick), place < @sticks.size
  claim @sticks.size == old @sticks.size and @sticks[place] == stick
  claim every other: Stick { @sticks.has(other) == (old @sticks).has(other) }

  from = @sticks.find(stick) else panic("the stick is planned")
  var order = copy @sticks
  _ = order.remove(from)
  order.insert(place, stick)
  @sticks = order
}

test "a move keeps the other sticks in their order" {
  (from, to) = (each(0..4), each(0..4))
  var plan = Plan.of([3, 1, 0, 2])
  (stick, before) = (copy plan.sticks[from], copy plan.sticks)
  plan.move(stick, to)
  expect plan.sticks[to] == stick
  expect plan.sticks.filter(it => it != stick) == before.filter(it => it != stick)
}

expect Plan.of([4, 2, 4, 0, 2]).sticks == [4, 2, 0]

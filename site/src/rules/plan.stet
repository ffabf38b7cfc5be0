// The order in which the player means to take some or all of the sticks.
import ./sticks { Stick }

pub type Plan { pub readonly sticks: List<Stick> }
  // No stick is planned twice.
  claim every later in 0..@sticks.size {
    every earlier in 0..later { @sticks[earlier] != @sticks[later] }
  }

pub fn Plan.new() -> Plan {
  claim result.sticks.is_empty()

  Plan { sticks: [] }
}

// A stick that's listed twice keeps its first place.
pub fn Plan.of(order: [Stick]) -> Plan {
  claim every stick: Stick { result.sticks.has(stick) == order.has(stick) }
  claim every plan: Plan {
    if plan.sticks == order { result == plan }
  }

  var made = Plan()
  for at, stick in order {
    invariant every other: Stick { made.sticks.has(other) == order[..at].has(other) }
    invariant every plan: Plan {
      if plan.sticks == order { made.sticks == order[..at] }
    }

    made.add(stick)
  }

  made
}

pub fn Plan.add(edit self, stick: Stick) {
  claim @sticks == if (old @sticks).has(stick) { old @sticks } else { old @sticks + [stick] }

  if not @sticks.has(stick) { @sticks.push(stick) }
}

// The others close up, in the same order.
pub fn Plan.remove(edit self, stick: Stick) {
  claim @sticks == (old @sticks).filter(other => other != stick)

  @sticks = @sticks.filter(other => other != stick)
}

expect Plan.of([4, 2, 4, 0, 2]).sticks == [4, 2, 0]

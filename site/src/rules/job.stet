// The job of moving one nest: first some lifts, and then taking it apart.
import ./nest { Nest, Reading }
import ./pile { Pile }
import ./sticks { Stick, Weights, max_sticks }

// The nest is private, so that neither the page nor the sweep can look under the moss.
pub type Job {
  nest: Nest,
  pub readonly lifts_allowed: Size,
  pub readonly readings: List<Reading> = [],
  pub readonly taken: List<Stick> = [],
  pub readonly spilled_by: Stick? = none,
}
  // The scale is used no more than is allowed, and it never lies.
  claim @readings.size <= @lifts_allowed
  claim every reading in @readings {
    reading.stick < @nest.weights.size and reading == @nest.reading(reading.stick)
  }
  // No stick is weighed twice, or taken twice.
  claim every at, reading in @readings {
    every earlier in 0..at { @readings[earlier].stick != reading.stick }
  }
  claim every at, stick in @taken { stick < @nest.weights.size and not @taken[..at].has(stick) }
  // No stick is ever left in the air, with one that held it up gone.
  claim every lower in @taken {
    every upper: Stick {
      if @nest.pile.rests_on(upper, lower) { @taken.has(upper) }
    }
  }
  // So the sticks were taken in an order that can be played again.
  claim every at, lower in @taken {
    every upper: Stick {
      if @nest.pile.rests_on(upper, lower) { @taken[..at].has(upper) }
    }
  }
  // A nest is only ever spilled by a stick that's still in it, and that holds up another.
  claim if @spilled_by is some(pulled) {
    pulled < @nest.weights.size
      and not @taken.has(pulled)
      and any upper: Stick { not @taken.has(upper) and @nest.pile.rests_on(upper, pulled) }
  }

pub fn Job.new(take nest: Nest, lifts_allowed: Size) -> Job {
  claim identical(result.hidden(), nest) and result.lifts_allowed == lifts_allowed
  claim result.readings.is_empty() and result.is_untouched()

  Job { nest, lifts_allowed }
}

// Claims can talk about the nest, though no code can call this.
pub spec fn Job.hidden(self) -> Nest { @nest }

pub fn Job.weights(self) -> read Weights { @nest.weights }

pub fn Job.sticks(self) -> List<Stick> { @nest.sticks() }

// The real pile, which is given out only once the job is over.
pub fn Job.uncovered(self) -> Pile? {
  claim (result is none) == (@spilled_by is none and any stick: Stick { @is_in_nest(stick) })
  claim if result is some(pile) { pile == @nest.pile }

  if @is_over() { @nest.pile } else { none }
}

// Whether two jobs are alike in all that the player knows, whatever their piles are.
pub spec fn Job.looks_like(self, other: Job) -> Bool {
  @nest.weights == other.nest.weights
    and @lifts_allowed == other.lifts_allowed
    and @readings == other.readings
    and @taken == other.taken
    and @spilled_by == other.spilled_by
}

pub fn Job.lifts_left(self) -> Int { @lifts_allowed - @readings.size }

pub fn Job.is_lifted(self, stick: Stick) -> Bool { @readings.any(it => it.stick == stick) }

pub fn Job.is_in_nest(self, stick: Stick) -> Bool {
  stick < @nest.weights.size and not @taken.has(stick)
}

pub fn Job.is_untouched(self) -> Bool { @taken.is_empty() and @spilled_by is none }

pub fn Job.is_cleared(self) -> Bool {
  claim result == every stick in 0..@nest.weights.size { @taken.has(stick) }

  @nest.sticks().all(stick => @taken.has(stick))
}

pub fn Job.is_over(self) -> Bool { @spilled_by is not none or @is_cleared() }

// Whether a stick that's still in the nest rests on this one.
pub spec fn Job.is_burdened(self, stick: Stick) -> Bool {
  any upper: Stick { @is_in_nest(upper) and @nest.pile.rests_on(upper, stick) }
}

fn Job.burden(self, stick: Stick) -> List<Stick> {
  claim every upper: Stick {
    result.has(upper) == (@is_in_nest(upper) and @nest.pile.rests_on(upper, stick))
  }

  claim result.is_empty() == not @is_burdened(stick)

  @nest.sticks().filter(upper => @is_in_nest(upper) and @nest.pile.rests_on(upper, stick))
}

// The sticks that fell when the nest was spilled.
pub fn Job.fallen(self) -> List<Stick> {
  claim every upper: Stick {
    result.has(upper)
      == (@spilled_by is some(pulled) and @is_in_nest(upper) and @nest.pile.rests_on(upper, pulled))
  }

  pulled = @spilled_by else return []
  @burden(pulled)
}

// The scale is put away once a stick has been taken, and it's never spent twice on one stick.
pub fn Job.can_lift(self, stick: Stick) -> Bool {
  claim result
    == (@taken.size == 0
      and @spilled_by is none
      and @readings.size < @lifts_allowed
      and stick < @nest.weights.size
      and every reading in @readings { reading.stick != stick })

  @is_untouched() and @lifts_left() > 0 and @is_in_nest(stick) and not @is_lifted(stick)
}

pub fn Job.lift(edit self, stick: Stick) {
  claim if (old self).can_lift(stick) {
    identical(self, Job { ..old self, readings: @readings })
      and @readings == old @readings + [@nest.reading(stick)]
  } else {
    identical(self, old self)
  }

  if @can_lift(stick) { @readings.push(@nest.reading(stick)) }
}

pub fn Job.lift_in_order(edit self, order: [Stick]) {
  claim identical(self, Job { ..old self, readings: @readings })

  // Making another job's lifts again gives the same readings.
  claim every played: Job {
    if (old self).is_fresh_copy_of(played) and order == played.lifted() {
      @readings == played.readings
    }
  }

  for at, stick in order {
    invariant every played: Job {
      if (old self).is_fresh_copy_of(played) and order == played.lifted() {
        @readings == played.readings[..at]
      }
    }

    @lift(stick)
  }
}

spec fn Job.is_fresh_copy_of(self, played: Job) -> Bool {
  @nest == played.nest
    and @lifts_allowed == played.lifts_allowed
    and @readings.is_empty()
    and @is_untouched()
}

pub fn Job.lifted(self) -> List<Stick> { @readings.map(reading => reading.stick) }

// The sticks that were taken, and then any that spilled the nest.
pub fn Job.pulled(self) -> List<Stick> {
  if @spilled_by is some(stick) { @taken + [stick] } else { @taken }
}

// An unburdened stick comes away, and any other spills the nest.
pub fn Job.pull(edit self, stick: Stick) {
  claim identical(@nest, old @nest) and @readings == old @readings
  claim @lifts_allowed == old @lifts_allowed
  claim if old @spilled_by is not none or not (old self).is_in_nest(stick) {
    identical(self, old self)
  } else if (old self).is_burdened(stick) {
    @spilled_by == stick and @taken == old @taken
  } else {
    @spilled_by is none and @taken == old @taken + [stick]
  }

  if @spilled_by is not none or not @is_in_nest(stick) { return }
  if @burden(stick).is_empty() { @taken.push(stick) } else { @spilled_by = stick }
}

pub fn Job.pull_in_order(edit self, order: [Stick]) {
  // Any order that always takes an unburdened stick clears the nest.
  spec is_careful = old @spilled_by is none and every at, lower in order {
    every upper: Stick {
      if old @nest.pile.rests_on(upper, lower) { order[..at].has(upper) }
    }
  }

  spec is_complete = every stick in 0..old @nest.weights.size { order.has(stick) }
  claim if is_careful { @spilled_by is none }
  claim if is_careful and is_complete { @is_cleared() }
  claim identical(self, Job { ..old self, taken: @taken, spilled_by: @spilled_by })

  // Making another job's pulls again ends as that job did.
  claim every played: Job {
    if (old self).is_untouched() and played.nest == old @nest and order == played.pulled() {
      @taken == played.taken and @spilled_by == played.spilled_by
    }
  }

  for at, stick in order {
    invariant if is_careful {
      @spilled_by is none and every pulled in order[..at] { not @is_in_nest(pulled) }
    }

    invariant every played: Job {
      if (old self).is_untouched() and played.nest == old @nest and order == played.pulled() {
        if at <= played.taken.size {
          @taken == played.taken[..at] and @spilled_by is none
        } else {
          @taken == played.taken and @spilled_by == played.spilled_by
        }
      }
    }

    @pull(stick)
  }
}

// A nest is never stuck. If any of its first `count` sticks is left, this finds one of them on
// which none of the others rests.
spec fn topmost(job: Job, count: Int) -> Stick? {
  require 0 <= count <= max_sticks
  claim if result is some(top) {
    job.is_in_nest(top) and every other in 0..count {
      not (job.is_in_nest(other) and job.nest.pile.rests_on(other, top))
    }
  } else {
    every other in 0..count { not job.is_in_nest(other) }
  }

  if count == 0 { return none }
  (last, earlier) = (count - 1, topmost(job, count - 1))
  if not job.is_in_nest(last) { return earlier }
  if earlier is some(top) and not job.nest.pile.rests_on(last, top) { top } else { last }
}

pub proof fn some_stick_is_unburdened(job: Job) {
  claim job.is_cleared()
    or any stick: Stick { job.is_in_nest(stick) and not job.is_burdened(stick) }

  if topmost(job, max_sticks) is some(top) {
    prove job.is_in_nest(top) and not job.is_burdened(top)
  }
}

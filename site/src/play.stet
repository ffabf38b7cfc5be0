// The round as the page shows it, and the moves on the nest: lifting, taking and asking for a hint.
import ./caution
import ./keeping { make_move }
import ./progress
import ./question
import ./remarks
import ./rules/advice { advise }
import ./rules/feathers
import ./rules/following { follow }
import ./rules/nest { Reading }
import ./rules/round { Round }
import ./rules/sticks { Stick }
import ./rules/verdicts { could_fall, verdict }
import ./sweep

pub type Phase = weighing | dismantling | cleared | spilled

// The reading that's on the dial.
pub var hooked: Reading? = none

// What the page has to say about the player's last move.
pub var remark = ""

pub live round = keeping.round
pub live job = @round.job
pub live drawing = @round.drawing
pub live weights = @job.weights()

pub live phase: Phase = if @job.spilled_by is not none {
  :spilled
} else if @job.is_cleared() {
  :cleared
} else if @round.is_scale_away or not @job.is_untouched() {
  :dismantling
} else {
  :weighing
}

// The drawing has only this nest's sticks, or it wouldn't come back whole from a save.
tested claim @drawing.crossings.all(c => max(c.upper, c.lower) < @weights.size)

// The plan has only sticks that are still in the nest, whatever is undone.
tested claim @round.plan.sticks.all(stick => @job.is_in_nest(stick))

// The dial only shows a reading that a lift was spent on.
tested claim if @hooked is some(reading) { @job.readings.has(reading) }

pub fn choose(stick: Stick) {
  make_move(round => match @phase {
    :weighing => lift(edit round, stick)
    :dismantling => {
      // This goes by what could fall, since to ask only before a real spill would give away the
      // pile.
      at_risk = if caution.should_ask_before_a_spill() { could_fall(round, stick) } else { [] }
      if at_risk.is_empty() { take_by_hand(edit round, stick) } else { ask_to_take(stick, at_risk) }
    }
    :cleared | :spilled => return
  })
}

// A stick that has been lifted already goes back on the scale for free.
fn lift(edit round: Round, stick: Stick) {
  round.job.lift(stick)
  reading = round.job.readings.first_where(it => it.stick == stick) else {
    @remark = remarks.no_lift_for(stick)
    return
  }

  @hooked = reading
  @remark = remarks.weighed(reading, @weights[stick])
}

action ask_to_take(stick: Stick, at_risk: List<Stick>) {
  skip if running

  when_asked = copy keeping.times_replaced
  if not await question.agrees_to_take(stick, at_risk) { return }
  make_move(round => if keeping.times_replaced == when_asked { take_by_hand(edit round, stick) })
  if keeping.times_replaced != when_asked { @remark = remarks.changed_elsewhere }
}

// The rules call this a pull, since the stick is only taken if it doesn't spill the nest.
fn take_by_hand(edit round: Round, stick: Stick) {
  round.pull(stick)
  after_taking(round, [stick])
}

pub fn follow_plan() {
  make_move(round => {
    already_taken = round.job.taken.size
    follow(edit round)
    after_taking(round, round.job.taken[already_taken..])
    if round.plan.sticks.first() is some(next) {
      @remark += " {remarks.stopped_the_plan(next, verdict(round, next, []))}"
    }
  })
}

fn after_taking(round: Round, sticks: [Stick]) {
  if round.job.is_cleared() { progress.record(round.roof, feathers.earned(round).size) }
  @remark = if round.job.is_over() { "" } else { remarks.came_away(sticks) }
}

pub fn set_scale_away(is_away: Bool) { make_move(round => move_scale(edit round, is_away)) }

fn move_scale(edit round: Round, is_away: Bool) {
  round.is_scale_away = is_away
  forget_last_move()
}

pub fn forget_last_move() {
  @hooked = none
  @remark = ""
}

pub fn ask_for_hint() { make_move(round => give_hint(edit round)) }

// Choosing a stick lifts it or takes it by where the scale is, so a hint has to allow for that.
fn give_hint(edit round: Round) {
  round.had_hint = true
  advice = advise(round, @phase == :weighing)
  match advice {
    :lift_ribbon(_) | :lift_in_doubt(_, _) if @phase == :dismantling => {
      move_scale(edit round, false)
      @remark = remarks.hint_with_scale_back(advice)
    }
    :pull(_, _) if @phase == :weighing => @remark = remarks.hint_to_dismantle_first(advice)
    else => @remark = sweep.hint(advice)
  }
}

// The round that's being played, and all that the player can do to it.
import router
import extra/undo
import widgets/dialog
import ./caution
import ./keeping { make_move }
import ./links { linked_nest }
import ./progress
import ./question
import ./remarks
import ./rules/advice { advise }
import ./rules/feathers
import ./rules/following { follow }
import ./rules/nest { Reading }
import ./rules/notes { Notes, has_step_back, step_back }
import ./rules/pile { Pile }
import ./rules/plan { Plan }
import ./rules/roofs { Roof }
import ./rules/round { Round, Seed, seed_count }
import ./rules/sticks { Stick }
import ./rules/verdicts { could_fall, verdict }
import ./sweep
import ./woods { name, names }

pub type Phase = weighing | dismantling | cleared | spilled

var history = undo.History<Notes>.new()

// Whether the question before a spill is open.
pub var is_asking = false

// The reading that's on the dial.
pub var hooked: Reading? = none

// What the page has to say about the player's last move.
pub var remark = ""

pub live round = keeping.round
pub live job = @round.job
pub live drawing = @round.drawing
pub live weights = @job.weights()
pub live can_undo = has_step_back(copy @history, @round)

pub live phase: Phase = if @job.spilled_by is not none {
  :spilled
} else if @job.is_cleared() {
  :cleared
} else if @round.is_scale_away or not @job.is_untouched() {
  :dismantling
} else {
  :weighing
}

// The drawing has only this nest's sticks, or it wouldn't come back whole from a save.
tested claim @drawing.crossings.all(c => max(c.upper, c.lower) < @weights.size)

// The plan has only sticks that are still in the nest, whatever is undone.
tested claim @round.plan.sticks.all(stick => @job.is_in_nest(stick))

// The dial only shows a reading that a lift was spent on.
tested claim if @hooked is some(reading) { @job.readings.has(reading) }

task follow_link {
  (roof, seed) = linked_nest() else return
  if not is_at(roof, seed) { await move_to(roof, seed) }

  // If the link stayed in the address, a reload would go back to its nest from a later one.
  router.replace("/")
}

fn is_at(roof: Roof, seed: Seed) -> Bool { @round.roof == roof and @round.seed == seed }

fn move_to(roof: Roof, seed: Seed) {
  keeping.catch_up()
  while @round.has_work_to_lose() {
    (asked_roof, asked_seed) = (@round.roof, @round.seed)
    detail = "Your readings, your drawing and your plan will be lost."
    if not await question.ask(
      "Leave this nest?",
      detail: detail,
      accept: "Leave",
      decline: "Stay",
    ) {
      return
    }

    // Another tab may have changed nests meanwhile, and the answer was only about the old one.
    keeping.catch_up()
    if is_at(asked_roof, asked_seed) { break }
    if is_at(roof, seed) { return }
  }

  begin(roof, seed)
}

fn begin(roof: Roof, seed: Seed) {
  // Building a nest takes time, in which another tab could move.
  next = Round(roof, seed)
  keeping.replace_round(next)
}

pub action climb(roof: Roof) {
  skip if running

  await move_to(roof, Random.below(seed_count))
}

pub fn choose(stick: Stick) {
  make_move(round => match @phase {
    :weighing => lift(edit round, stick)
    :dismantling => pull_or_ask(edit round, stick)
    :cleared | :spilled => return
  })
}

// A stick that has been lifted already goes back on the scale for free.
fn lift(edit round: Round, stick: Stick) {
  round.job.lift(stick)
  reading = round.job.readings.first_where(it => it.stick == stick) else {
    @remark = remarks.no_lift_for(stick)
    return
  }

  @hooked = reading
  @remark = remarks.weighed(reading, @weights[stick])
}

// This goes by what could fall, since to ask only before a real spill would give away the pile.
fn pull_or_ask(edit round: Round, stick: Stick) {
  if not caution.is_called_for() { return pull(edit round, stick) }
  at_risk = could_fall(round, stick)
  if at_risk.is_empty() { pull(edit round, stick) } else { ask_to_pull(stick, at_risk) }
}

action ask_to_pull(stick: Stick, at_risk: List<Stick>) {
  skip if running

  when_asked = copy keeping.times_replaced
  @is_asking = true
  is_agreed = await agrees_to_take(stick, at_risk)
  @is_asking = false
  if not is_agreed { return }
  make_move(round => if keeping.times_replaced == when_asked { pull(edit round, stick) })
  if keeping.times_replaced != when_asked { @remark = remarks.changed_elsewhere }
}

// A destructive question starts with the focus on "Not yet", so a stray Enter takes nothing.
fn agrees_to_take(stick: Stick, at_risk: [Stick]) -> Bool {
  claim if result { dialog.confirm returned true }

  await question.ask(
    "Take {name(stick)}?",
    detail: "{names(at_risk)} could fall, going by your notebook.",
    accept: "Take it",
    decline: "Not yet",
    is_destructive: true,
  )
}

fn pull(edit round: Round, stick: Stick) {
  round.pull(stick)
  after_taking(round, [stick])
}

fn after_taking(round: Round, sticks: [Stick]) {
  if round.job.is_cleared() { progress.record(round.roof, feathers.earned(round).size) }
  @remark = if round.job.is_over() { "" } else { remarks.came_away(sticks) }
}

pub fn follow_plan() {
  make_move(round => {
    already_taken = round.job.taken.size
    follow(edit round)
    after_taking(round, round.job.taken[already_taken..])
    if round.plan.sticks.first() is some(next) {
      @remark += " {remarks.stopped_the_plan(next, verdict(round, next, []))}"
    }
  })
}

pub fn set_scale_away(is_away: Bool) { make_move(round => move_scale(edit round, is_away)) }

fn move_scale(edit round: Round, is_away: Bool) {
  round.is_scale_away = is_away
  forget_last_move()
}

pub fn forget_last_move() {
  @hooked = none
  @remark = ""
}

pub fn redraw(next: Pile) { change_notes(notes => notes.drawing = copy next) }

pub fn replan(change: fn(edit Plan)) { change_notes(notes => change(edit notes.plan)) }

// Once the round is over, the drawing and the plan stay as they were.
fn change_notes(change: fn(edit Notes)) {
  if @job.is_over() { return }
  make_move(round => {
    var notes = Notes.of(round)
    @history.change(edit notes, it => change(edit it))
    write(edit round, notes)
  })
}

pub fn undo_notes() {
  if @job.is_over() { return }
  make_move(round => if step_back(edit @history, round) is some(notes) { write(edit round, notes) })
}

pub fn forget_history() { @history.clear() }

fn write(edit round: Round, notes: Notes) {
  round.drawing = notes.drawing
  round.plan = notes.plan
}

pub fn ask_for_hint() { make_move(round => give_hint(edit round)) }

// Choosing a stick lifts it or takes it by where the scale is, so a hint has to allow for that.
fn give_hint(edit round: Round) {
  round.had_hint = true
  advice = advise(round, @phase == :weighing)
  match advice {
    :lift_ribbon(_) | :lift_in_doubt(_, _) if @phase == :dismantling => {
      move_scale(edit round, false)
      @remark = remarks.hint_with_scale_back(advice)
    }
    :pull(_, _) if @phase == :weighing => @remark = remarks.hint_to_dismantle_first(advice)
    else => @remark = sweep.hint(advice)
  }
}

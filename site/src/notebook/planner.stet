// The player's plan, with a verdict on each stick in it.
import icons { Icon }
import extra/sortable { Sortable }
import ./writing
import ../play
import ../rules/sticks { Stick }
import ../rules/verdicts { Verdict, verdict }
import ../verdict_words { reason, title }
import ../woods { name, wood }

data Step { key stick: Stick, place: Int, verdict: Verdict }

table tone(verdict: Verdict) -> Literal {
  :blocked(_)                  => "blocked"
  :unsure(_) or :check_sums(_) => "doubted"
  :safe                        => "safe"
}

pub view Planner() {
  live order = play.round.plan.sticks
  live steps = List.filled_by(@order.size, at => Step {
    stick: @order[at],
    place: at + 1,
    verdict: verdict(play.round, @order[at], @order[..at]),
  })

  <section class="planner" aria-label="Your plan" tabindex="-1">
    // This is above the list, and stays in the window as the list grows and the page scrolls.
    <div class="top">
      <h2>"Your plan"</h2>
      if not play.job.is_over() {
        <button
          class="ghost small"
          aria-label="Undo the last change"
          disabled={not writing.can_undo}
          on.click={writing.undo_last_change()}
        >
          "Undo"
        </button>
        <div class="picks">
          for stick in play.job.sticks() { <Pick stick={stick}/> }
        </div>
      }
    </div>
    if play.job.is_over() {
      if @steps.is_empty() { <p class="how">"No stick is left in it."</p> }
      <ul class="steps" aria-label="Planned sticks">
        for step in @steps { <li><Row step={step}/></li> }
      </ul>
    } else {
      <p class="how">"Choose sticks in the order that you'll take them. Move one by its handle."</p>
      <Sortable
        class="steps"
        items={@steps}
        id={step => step.stick}
        name={step => name(step.stick)}
        label="Planned sticks"
        on.move={writing.replan(plan => plan.move(value.id, value.to.index))}
      >
        view row(step) { <Row step={step}/> }
      </Sortable>
    }
  </section>
}

view Pick(stick: Stick) {
  is_planned = play.round.plan.sticks.has(stick)

  <button
    class="plain pick"
    aria-label="Plan {name(stick)}"
    aria-pressed={is_planned}
    disabled={not play.job.is_in_nest(stick)}
    on.click={if is_planned { writing.replan(plan => plan.remove(stick)) } else { add(stick) }}
  >
    <b style.background-color={wood(stick).color}>{wood(stick).letter}</b>
  </button>
}

fn add(stick: Stick) {
  writing.replan(plan => plan.add(stick))
  Window.scroll_into_view("step-{stick}")
}

view Row(step: Step) {
  <div class="step" id="step-{step.stick}">
    <b class="position" style.background-color={wood(step.stick).color}>"{step.place}"</b>
    <p>
      <strong>{name(step.stick)}</strong>
      " "
      <span class="verdict {tone(step.verdict)}">{title(step.verdict)}</span>
      if reason(step.verdict) is some(why) { " " <small>{why}</small> }
    </p>
    if not play.job.is_over() {
      <button
        class="ghost icon"
        aria-label="Remove {name(step.stick)} from the plan"
        on.click={writing.replan(plan => plan.remove(step.stick))}
      >
        <Icon name={icons.x}/>
      </button>
    }
  </div>
}

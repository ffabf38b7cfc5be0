// What to do next, and the buttons for it.
import icons { Icon }
import ./caution
import ./leaving
import ./links
import ./play
import ./rules/feathers { Feather, earned }
import ./rules/following { can_follow }
import ./rules/verdicts { verdict }
import ./sweep
import ./verdict_words { in_full }
import ./woods { name, names }

pub view Controls() {
  <div class="controls" tabindex="-1">
    <div>
      if play.phase == :dismantling { <Caution/> }
      <div class="words" role="status">
        <h2>{heading()}</h2>
        if not play.remark.is_empty() { <p class="remark">{play.remark}</p> }
        <p class="guidance">{guidance()}</p>
        if play.job.spilled_by is some(pulled) {
          <p>
            "At the head of the plan, {name(pulled)}'s verdict would have been {in_full(verdict(play.round, pulled, []))}"
          </p>
        }
        if play.phase == :cleared { <Awards/> }
      </div>
    </div>
    <div class="row">
      <Buttons/>
      <button
        class="ghost end"
        aria-label="Share this nest"
        on.click={links.share(play.round.roof, play.round.seed)}
      >
        <Icon name={icons.link}/><span class="wide-only">"Share"</span>
      </button>
      if not play.job.is_over() {
        <button class="ghost" on.click={play.ask_for_hint()}>
          <Icon name={icons.lightbulb}/>"Hint"
        </button>
      }
    </div>
  </div>
}

fn heading() -> Text {
  match play.phase {
    :weighing => "{play.job.lifts_left().with_noun("lift", "lifts")} left"
    :dismantling => "{(play.weights.size - play.job.taken.size).with_noun("stick", "sticks")} to go"
    :cleared => "Not a twig dropped!"
    :spilled => "The nest spilled"
  }
}

fn guidance() -> Text {
  if play.job.spilled_by is some(pulled) {
    return "{name(pulled)} was still holding up {names(play.job.fallen())}."
  }

  match play.phase {
    :cleared => "You moved {play.weights.size} sticks with {play.job.readings.size.with_noun("lift", "lifts")}."
    :weighing if play.job.lifts_left() == 0 =>
      "Mark which sticks came up, work out a safe order, and then dismantle the nest."
    :weighing => sweep.lesson(play.round)
    else => "Choose a stick that has nothing resting on it. Take care, since the moss may hide crossings that you haven't drawn."
  }
}

view Caution() {
  <label class="caution">
    <input
      type="checkbox"
      role="switch"
      checked={caution.is_on}
      on.change={caution.switch_to(checked)}
    />
    "Ask before a spill"
  </label>
}

view Buttons() {
  match play.phase {
    :weighing => <button
      class.primary={play.job.lifts_left() == 0}
      on.click={play.set_scale_away(true)}
    >
      "Dismantle the nest"
    </button>
    :dismantling => {
      if play.job.is_untouched() {
        <button on.click={play.set_scale_away(false)}>"Back to the scale"</button>
      }
      <button
        class="primary follow"
        disabled={not can_follow(play.round)}
        on.click={play.follow_plan()}
      >
        "Follow the plan"
      </button>
    }
    :spilled => <button class="primary" on.click={leaving.climb(play.round.roof)}>
      "Try another nest"
    </button>
    :cleared => {
      if play.round.roof.next() is some(next) {
        <button class="primary" on.click={leaving.climb(next)}>"On to the {next.title}"</button>
      }
      <button on.click={leaving.climb(play.round.roof)}>"Try another nest"</button>
    }
  }
}

view Awards() {
  <ul class="awards" aria-label="Feathers">
    for feather in Feather.all {
      is_won = earned(play.round).has(feather)
      <li class.won={is_won}>
        <Icon name={icons.feather}/>
        {feather.title}
        if not is_won { <span class="sr-only">" (missed)"</span> }
      </li>
    }
  </ul>
}

// What the page says about the player's last move.
import ./rules/advice { Advice }
import ./rules/nest { Reading }
import ./rules/sticks { Ounces, Stick }
import ./rules/verdicts { Verdict }
import ./sweep
import ./verdict_words { in_full }
import ./woods { name, names }

pub const changed_elsewhere = "Another tab has changed the round, so nothing was taken here."

pub fn weighed(reading: Reading, own_weight: Ounces) -> Text {
  burden = reading.total - own_weight
  "The scale reads {reading.total} oz. {name(reading.stick)} weighs {own_weight}, so "
    + if burden == 0 { "nothing rests on it." } else { "{burden} oz came up with it." }
}

pub fn no_lift_for(stick: Stick) -> Text {
  "You have no lifts left, so {name(stick)} stays where it is."
}

pub fn came_away(sticks: [Stick]) -> Text { "{names(sticks)} came away cleanly." }

pub fn stopped_the_plan(stick: Stick, verdict: Verdict) -> Text {
  "{name(stick)} stopped the plan. Its verdict was {in_full(verdict)}"
}

pub fn hint_with_scale_back(advice: Advice) -> Text { "The scale is back. {sweep.hint(advice)}" }

pub fn hint_to_dismantle_first(advice: Advice) -> Text {
  "{sweep.hint(advice)} Press \"Dismantle the nest\" first."
}

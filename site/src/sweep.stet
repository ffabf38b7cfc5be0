// The chimney sweep's advice, in words.
import ./rules/advice { Advice }
import ./rules/roofs { Roof }
import ./rules/round { Round }
import ./rules/sticks { Stick }
import ./woods { name, names }

// What he says while there are lifts left.
pub fn lesson(round: Round) -> Str {
  has_ribbon_left = round.ribbons.any(stick => not round.job.is_lifted(stick))
  if has_ribbon_left { first_lesson(round.roof) } else { later_lesson(round.roof) }
}

table first_lesson(roof: Roof) -> Str {
  :bakery  => "This nest has to move, one stick at a time from the top down, but moss hides the pile. Each tag gives a stick's weight. Choose the one with the red ribbon, and see how much comes up with it."
  :forge   => "Start with the ribbon. If two sticks come up together, either could be on the other, and the same goes for two that stay down."
  :mill    => "A stick that stays down can't be resting on one that came up. So look for a stick that comes up with both ribbons."
  :school  => "After the ribbons, two sticks will have behaved just alike. Save your last lift for one of those."
  :inn     => "From here on, a total may add up in more than one way. When a stick comes up, so does all that it carries."
  :brewery => "Start with the ribbons, and then lift only sticks that are still in doubt. A low one tells you more than a high one."
  :abbey   => "This one has three ribbons. A stick that's held up by several others still counts only once."
  :castle  => "This is the oldest nest in the village, with ten sticks for your five lifts. Start with the ribbons."
}

// The other roofs' lessons don't send the player to the ribbons, or have no lift to spare for this.
table later_lesson(roof: Roof) -> Str {
  :forge   => "If two sticks come up together, either could be on the other, and the same goes for two that stay down."
  :brewery => "Now lift only sticks that are still in doubt. A low one tells you more than a high one."
  :castle  => "This is the oldest nest in the village, with ten sticks for your five lifts. Now lift only sticks that are still in doubt."
  else     => first_lesson(roof)
}

pub fn hint(advice: Advice) -> Text {
  match advice {
    :lift_ribbon(stick) => "Lift {name(stick)}, which has a ribbon."
    :lift_in_doubt(stick, other) =>
      "Lift {name(stick)}. It isn't clear yet whether it's above or below {name(other)}."
    :draw(stick, load) if load.sticks() == [stick] =>
      "Nothing came up with {name(stick)}, so rub out what you've drawn on it."
    :draw(stick, load) => "Only {names(load.sticks().filter(it => it != stick))} can have come up with {name(stick)}. Draw that."
    :pull(stick, came_up_with) => "{name(stick)} is safe to take. {reason(stick, came_up_with)}"
    :guess => "No stick looks sure to be safe. You may have to trust to luck."
  }
}

fn reason(stick: Stick, came_up_with: [Stick]) -> Text {
  if came_up_with.is_empty() { return "It's the last one." }
  if came_up_with.has(stick) { return "No stick that's left came up with it." }
  each_of = if came_up_with.size > 1 { "each of " } else { "" }
  "It came up with {each_of}{names(came_up_with)}. Anything on it would have too, and nothing else that's left did."
}

// Changes to the drawing, with a reason for any that can't be made.
import widgets/toasts
import ./writing
import ../play
import ../rules/pile { Crossing }
import ../rules/sticks { Bundle, Stick }
import ../woods { name }

// Draws `upper` on `lower`, or rubs that out if it's there.
pub fn toggle(upper: Stick, lower: Stick) {
  crossing = Crossing { upper, lower }
  var next = copy play.drawing
  if next.between(upper, lower) is some(middle) {
    toasts.show("You've drawn {name(upper)} on {name(lower)} through {name(middle)}.")
  } else if next.rests_on(upper, lower) {
    writing.redraw(next.without(crossing))
  } else if next.add(crossing) {
    writing.redraw(next)
  } else {
    toasts.show("You've drawn {name(lower)} on {name(upper)}, and sticks never rest in a circle.")
  }
}

pub fn draw_load(stick: Stick, load: Bundle) {
  next = play.drawing.with_load(stick, load)
  if next.load(stick) == load {
    writing.redraw(next)
  } else {
    toasts.show("That sum doesn't fit with the other lines that you've drawn.")
  }
}

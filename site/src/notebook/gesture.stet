// Joining two sticks in the drawing, by choosing one and then the other, or by a drag.
import browser
import ./layout { Layout, Paper }
import ../point { Point }
import ../rules/pile { Crossing }
import ../rules/sticks { Stick }

// `pointer` is none until the pointer has left the stick, since till then this may be a click.
pub data Drag { stick: Stick, pointer_id: Int, pointer: Point? = none }

pub helper joining(picture: Layout, on.join: Crossing) {
  // The upper stick, while the lower is still to be chosen.
  pub var picked: Stick? = none
  pub var drag: Drag? = none

  // A mouse's drag ends with a click, even if it was given up, and that mustn't pick the stick.
  var was_dragged = false

  pub fn pick(stick: Stick) {
    upper = @picked.take() else {
      @picked = stick
      return
    }

    if upper != stick { on.join(Crossing { upper, lower: stick }) }
  }

  pub fn click(stick: Stick) {
    if not replace(edit @was_dragged, false) { pick(stick) }
  }

  pub fn give_up() {
    if @drag.take() is not none { @was_dragged = true }
    @picked = none
  }

  pub fn grab(stick: Stick, event: PointerEvent) {
    if not may_begin(@drag, event) { return }
    @drag = Drag { stick, pointer_id: event.id }
    @was_dragged = false
  }

  pub fn follow(event: PointerEvent) {
    held = held_by(@drag, event) else return
    pointer = on_paper(event, picture.paper)
    if held.pointer is none and picture.stick_at(pointer) == held.stick { return }
    @drag = Drag { ..held, pointer }
    @picked = none
  }

  pub fn release(event: PointerEvent) {
    held = held_by(@drag, event) else return
    @drag = none
    pointer = held.pointer else return
    @was_dragged = true
    if picture.stick_at(pointer) is some(lower) and lower != held.stick {
      on.join(Crossing { upper: held.stick, lower })
    }
  }

  // The browser cancels a pointer when it takes it over, to scroll or zoom with.
  pub fn lose_pointer(event: PointerEvent) {
    if held_by(@drag, event) is not none { give_up() }
  }

  // A touch is the browser's to scroll or zoom with, unless it's a drag.
  pub fn hold_page_still(handle: EventHandle) {
    if @drag is none { return }
    move = browser.event_of(handle)?.as<TouchEvent>() else return
    if is_pinch(move) { give_up() } else { move.prevent_default() }
  }
}

// These three say all that a second finger does.

// It begins no drag, since it's half of a pinch, wherever the first finger is.
fn may_begin(drag: Drag?, event: PointerEvent) -> Bool {
  if event.button != 0 or (drag is some(held) and held.pointer_id != event.id) { return false }
  not event.touch or browser.event_of(event.handle)?.as<browser.PointerEvent>()?.is_primary != false
}

// It can't move, drop or cancel a drag, which belongs to the mouse or the finger that began it.
fn held_by(drag: Drag?, event: PointerEvent) -> Drag? {
  if drag?.pointer_id == event.id { drag } else { none }
}

// But if it moves along with the first, the two are a pinch, and the drag is given up.
fn is_pinch(move: TouchEvent) -> Bool { move.changed_touches.size > 1 }

// The event's element has to be the size of the whole picture.
pub fn on_paper(event: PointerEvent, paper: Paper) -> Point {
  Point { x: event.x * paper.width / event.width, y: event.y * paper.height / event.height }
}

// A picture of a pile. In the player's own, sticks can be joined by a drag or by choosing two.
import browser
import viewport
import ./layout { Layout, Line, Paper, token_height, token_width }
import ./pencil
import ./writing
import ../play
import ../point { Point }
import ../rules/pile { Pile }
import ../rules/sticks { Stick }
import ../woods { name, wood }

// `pointer` is none until the pointer has left the stick, since till then this may be a click.
// A drag belongs to the mouse or the finger that began it, and no other takes it over.
data Drag { stick: Stick, pointer_id: Int, pointer: Point? = none }

// In a window any narrower than this, the wide paper would shrink the sticks.
live needs_tall_paper = viewport.width < 540

pub view Sketchpad() {
  var picked: Stick? = none
  var drag: Drag? = none
  var hover: Point? = none

  // A mouse's drag ends with a click, even if it was given up, and that mustn't pick the stick.
  var was_dragged = false

  live picture = Layout.of(play.drawing, play.weights.size, is_tall: @needs_tall_paper)

  fn pick(stick: Stick) {
    upper = @picked.take() else {
      @picked = stick
      return
    }

    if upper != stick { pencil.toggle(upper, stick) }
  }

  fn is_stray(event: PointerEvent) -> Bool { @drag is some(held) and held.pointer_id != event.id }

  fn grab(stick: Stick, event: PointerEvent) {
    if event.button != 0 or is_stray(event) or is_second_finger(event) { return }
    @drag = Drag { stick, pointer_id: event.id }
    @was_dragged = false
  }

  fn follow(event: PointerEvent) {
    if is_stray(event) { return }
    held = @drag else return
    pointer = on_paper(event, @picture.paper)
    if held.pointer is none and @picture.stick_at(pointer) == held.stick { return }
    @drag = Drag { ..held, pointer }
    @picked = none
  }

  fn release(event: PointerEvent) {
    if is_stray(event) { return }
    held = @drag.take() else return
    pointer = held.pointer else return
    @was_dragged = true
    if @picture.stick_at(pointer) is some(lower) and lower != held.stick {
      pencil.toggle(held.stick, lower)
    }
  }

  fn cancel() {
    if @drag.take() is not none { @was_dragged = true }
    @picked = none
  }

  // A touch is the browser's to scroll or zoom with, unless it's a drag. Two that move are a pinch.
  fn hold_page_still(handle: EventHandle) {
    if @drag is none { return }
    move = browser.event_of(handle)?.as<TouchEvent>() else return
    if move.changed_touches.size > 1 { cancel() } else { move.prevent_default() }
  }

  fn rub_out(point: Point) {
    cancel()
    if @picture.line_at(point) is some(crossing) { writing.redraw(play.drawing.without(crossing)) }
  }

  aimed_at = if @hover is some(point) { @picture.line_at(point) } else { none }
  target = if @drag?.pointer is some(pointer) { @picture.stick_at(pointer) } else { none }

  <svg
    class="diagram sketchpad"
    viewBox="0 0 {@picture.paper.width} {@picture.paper.height}"
    role="group"
    aria-label="Your drawing"
    aria-description={describe_all(@picture)}
    on.pointermove={follow(event)}
    on.pointerup={release(event)}
    on.pointercancel={if @drag?.pointer_id == event.id { cancel() }}
    on.touchmove={hold_page_still(event.handle)}
    on.keydown.escape={cancel()}
  >
    // The paper hears the clicks on lines, since margins of their own would cover each other.
    <rect
      role="presentation"
      class.aimed={aimed_at is not none}
      width={@picture.paper.width}
      height={@picture.paper.height}
      fill="transparent"
      on.click={rub_out(on_paper(event, @picture.paper))}
      on.pointermove={@hover = on_paper(event, @picture.paper)}
      on.pointerleave={@hover = none}
    />
    <Tray picture={@picture}/>
    for line in @picture.lines {
      <Stroke line={line} class.aimed={aimed_at == line.crossing}/>
    }
    if @drag is some(held) and held.pointer is some(to) {
      from = @picture.places[held.stick]
      <path class="pending" d="M {from.x} {from.y} L {to.x} {to.y}"/>
    }
    for stick, place in @picture.places key stick {
      <Token
        stick={stick}
        place={place}
        class.target={target == stick}
        class.gone={play.job.taken.has(Stick(stick))}
        role="button"
        tabindex="0"
        aria-label="Draw {name(stick)}"
        aria-pressed={@picked == stick}
        on.pointerdown={grab(stick, event)}
        on.pointermove={}
        on.click={if not replace(edit @was_dragged, false) { pick(stick) }}
        on.keydown.enter={if not event.repeat { pick(stick) }}
        on.keydown.space.prevent={if not event.repeat { pick(stick) }}
      />
    }
  </svg>
  <p class="caption" aria-live="polite">
    if @picked is some(upper) {
      "{name(upper)} rests on… Choose the stick beneath it."
    } else {
      "Drag a stick onto one it rests on. Click a line to erase it."
    }
  </p>
}

// It's half of a pinch, wherever the first is.
fn is_second_finger(event: PointerEvent) -> Bool {
  event.touch and browser.event_of(event.handle)?.as<browser.PointerEvent>()?.is_primary == false
}

// The event's element has to be the size of the whole picture.
fn on_paper(event: PointerEvent, paper: Paper) -> Point {
  Point { x: event.x * paper.width / event.width, y: event.y * paper.height / event.height }
}

// A pile that can only be looked at.
pub view Diagram(pile: Pile) {
  live picture = Layout.of(pile, play.weights.size, is_tall: @needs_tall_paper)

  <svg
    class="diagram"
    viewBox="0 0 {@picture.paper.width} {@picture.paper.height}"
    role="img"
    aria-label="A pile. {describe_all(@picture)}"
  >
    <Tray picture={@picture}/>
    for line in @picture.lines { <Stroke line={line}/> }
    for stick, place in @picture.places key stick {
      <Token
        stick={stick}
        place={place}
        class.culprit={play.job.spilled_by == Stick(stick)}
        class.gone={play.phase == :spilled and play.job.taken.has(Stick(stick))}
      />
    }
  </svg>
}

fn describe(line: Line) -> Text {
  "{name(line.crossing.upper)} rests on {name(line.crossing.lower)}"
}

fn describe_all(picture: Layout) -> Text { picture.lines.map(describe).join(". ") }

view Tray(picture: Layout) {
  (width, height, tray_top) = (picture.paper.width, picture.paper.height, picture.tray_top)

  if picture.lines.is_empty() {
    <text class="blank" x={width / 2.0} y={tray_top / 2.0}>"Nothing drawn"</text>
  }
  if tray_top < height {
    <rect class="tray" y={tray_top} width={width} height={height - tray_top}/>
  }
}

view Stroke(line: Line, ...g) {
  course = "M " + line.points.map(point => "{point.x} {point.y}").join(" L ")
  <g class="line" role="presentation" data-meaning={describe(line)} ...>
    <path d={course} class="ink"/>
  </g>
}

view Token(stick: Stick, place: Point, ...g) {
  weight = play.weights.get(stick) else return
  <g class="token" style.transform="translate({place.x}px, {place.y}px)" ...>
    <rect class="margin" x="-25" y="-19" width="50" height="38" fill="transparent"/>
    <rect
      class="log"
      x={-token_width / 2.0}
      y={-token_height / 2.0}
      width={token_width}
      height={token_height}
      rx="11"
      fill={wood(stick).color}
    />
    <text><tspan font-weight="700">{wood(stick).letter}</tspan>" {weight}"</text>
  </g>
}

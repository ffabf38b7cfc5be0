// A picture of a pile. In the player's own, sticks can be joined by a drag or by choosing two.
import viewport
import ./gesture { joining, on_paper }
import ./layout { Layout, Line, token_height, token_width }
import ./pencil
import ./writing
import ../play
import ../point { Point }
import ../rules/pile { Pile }
import ../rules/sticks { Stick }
import ../woods { name, wood }

// In a window any narrower than this, the wide paper would shrink the sticks.
live needs_tall_paper = viewport.width < 540

pub view Sketchpad() {
  var hover: Point? = none

  live picture = Layout.of(play.drawing, play.weights.size, is_tall: @needs_tall_paper)
  live hand = joining(@picture, on.join: pencil.toggle(value.upper, value.lower))

  fn rub_out(point: Point) {
    @hand.give_up()
    if @picture.line_at(point) is some(crossing) { writing.redraw(play.drawing.without(crossing)) }
  }

  aimed_at = if @hover is some(point) { @picture.line_at(point) } else { none }
  target = if @hand.drag?.pointer is some(pointer) { @picture.stick_at(pointer) } else { none }

  <svg
    class="diagram sketchpad"
    viewBox="0 0 {@picture.paper.width} {@picture.paper.height}"
    role="group"
    aria-label="Your drawing"
    aria-description={describe_all(@picture)}
    on.pointermove={@hand.follow(event)}
    on.pointerup={@hand.release(event)}
    on.pointercancel={@hand.lose_pointer(event)}
    on.touchmove={@hand.hold_page_still(event.handle)}
    on.keydown.escape={@hand.give_up()}
  >
    // The paper hears the clicks on lines, since margins of their own would cover each other.
    <rect
      role="presentation"
      class.aimed={aimed_at is not none}
      width={@picture.paper.width}
      height={@picture.paper.height}
      fill="transparent"
      on.click={rub_out(on_paper(event, @picture.paper))}
      on.pointermove={@hover = on_paper(event, @picture.paper)}
      on.pointerleave={@hover = none}
    />
    <Tray picture={@picture}/>
    for line in @picture.lines {
      <Stroke line={line} class.aimed={aimed_at == line.crossing}/>
    }
    if @hand.drag is some(held) and held.pointer is some(to) {
      from = @picture.places[held.stick]
      <path class="pending" d="M {from.x} {from.y} L {to.x} {to.y}"/>
    }
    for stick, place in @picture.places key stick {
      <Token
        stick={stick}
        place={place}
        class.target={target == stick}
        class.gone={play.job.taken.has(Stick(stick))}
        role="button"
        tabindex="0"
        aria-label="Draw {name(stick)}"
        aria-pressed={@hand.picked == stick}
        on.pointerdown={@hand.grab(stick, event)}
        // With this beside on.pointerdown, Stet has the stick capture the pointer, so that a drag
        // is still heard outside the picture. The moves bubble up to the <svg>.
        on.pointermove={}
        on.click={@hand.click(stick)}
        on.keydown.enter={if not event.repeat { @hand.pick(stick) }}
        on.keydown.space.prevent={if not event.repeat { @hand.pick(stick) }}
      />
    }
  </svg>
  <p class="caption" aria-live="polite">
    if @hand.picked is some(upper) {
      "{name(upper)} rests on… Choose the stick beneath it."
    } else {
      "Drag a stick onto one it rests on. Click a line to erase it."
    }
  </p>
}

// A pile that can only be looked at.
pub view Diagram(pile: Pile) {
  live picture = Layout.of(pile, play.weights.size, is_tall: @needs_tall_paper)

  <svg
    class="diagram"
    viewBox="0 0 {@picture.paper.width} {@picture.paper.height}"
    role="img"
    aria-label="A pile. {describe_all(@picture)}"
  >
    <Tray picture={@picture}/>
    for line in @picture.lines { <Stroke line={line}/> }
    for stick, place in @picture.places key stick {
      <Token
        stick={stick}
        place={place}
        class.culprit={play.job.spilled_by == Stick(stick)}
        class.gone={play.phase == :spilled and play.job.taken.has(Stick(stick))}
      />
    }
  </svg>
}

fn describe(line: Line) -> Text {
  "{name(line.crossing.upper)} rests on {name(line.crossing.lower)}"
}

fn describe_all(picture: Layout) -> Text { picture.lines.map(describe).join(". ") }

view Tray(picture: Layout) {
  (width, height, tray_top) = (picture.paper.width, picture.paper.height, picture.tray_top)

  if picture.lines.is_empty() {
    <text class="blank" x={width / 2.0} y={tray_top / 2.0}>"Nothing drawn"</text>
  }
  if tray_top < height {
    <rect class="tray" y={tray_top} width={width} height={height - tray_top}/>
  }
}

view Stroke(line: Line, ...g) {
  course = "M " + line.points.map(point => "{point.x} {point.y}").join(" L ")
  <g class="line" role="presentation" data-meaning={describe(line)} ...>
    <path d={course} class="ink"/>
  </g>
}

view Token(stick: Stick, place: Point, ...g) {
  weight = play.weights.get(stick) else return
  <g class="token" style.transform="translate({place.x}px, {place.y}px)" ...>
    <rect class="margin" x="-25" y="-19" width="50" height="38" fill="transparent"/>
    <rect
      class="log"
      x={-token_width / 2.0}
      y={-token_height / 2.0}
      width={token_width}
      height={token_height}
      rx="11"
      fill={wood(stick).color}
    />
    <text><tspan font-weight="700">{wood(stick).letter}</tspan>" {weight}"</text>
  </g>
}

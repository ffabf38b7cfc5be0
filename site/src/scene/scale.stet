// The spring scale, which runs along a beam to whichever stick is hooked.
import ./placement { along, nest_center }
import ../play
import ../point { Point }

const dial_y = 82.0
const spring_top = 134.0
const slack_spring = 26.0
const resting_hook = Point { x: nest_center.x, y: 186.0 }

// The needle swings this many degrees each side of upright.
const swing = 120.0

pub view Scale() {
  // The dial is full when the whole nest hangs from it.
  live strain = F64(play.hooked?.total else 0) / F64(play.weights.sum())
  live hook = play.hooked.map(it => along(it.stick, play.weights.size, 0.64)) else resting_hook

  spring = slack_spring * (1.0 + 2.4 * @strain)
  (cord_top, cord_end) = (spring_top + spring, @hook.y - 26.0)

  <g class="rig" class.away={play.phase != :weighing} aria-hidden="true">
    <rect y="8" width="640" height="12" fill="#5b4029"/>
    <g class="trolley" style.transform="translateX({@hook.x}px)">
      <path d="M 0 14 V 40" stroke="#3b3a38" stroke-width="5"/>
      <circle cy="14" r="10" fill="#c9a04a" stroke="#3b3a38" stroke-width="3"/>
      <path
        class="spring"
        d="M 0 0 v 0.08 l 10 0.06 l -20 0.12 l 20 0.12 l -20 0.12 l 20 0.12 l -20 0.12 l 20 0.12 l -10 0.06 V 1"
        style.transform="translateY({spring_top}px) scaleY({spring})"
      />
      <path
        class="cord"
        d="M 0 0 V 1"
        style.transform="translateY({cord_top}px) scaleY({cord_end - cord_top})"
      />
      <path
        class="hook"
        d="M 0 0 v 4 a 10 10 0 1 1 -10 12"
        style.transform="translateY({cord_end}px)"
      />
      <Dial strain={@strain}/>
    </g>
  </g>
}

view Dial(strain: F64) {
  <g transform="translate(0 {dial_y})">
    <circle r="52" fill="#c9a04a" stroke="#6d5220" stroke-width="2"/>
    <circle r="45" fill="#fffaf0" stroke="#8f6f2c"/>
    for tick in 0..=20 {
      <path
        d="M 0 -42 v {if tick % 5 == 0 { 9 } else { 4 }}"
        stroke="#4a3220"
        transform="rotate({swing * (F64(tick) / 10.0 - 1.0)})"
      />
    }
    <path
      class="needle"
      d="M -3 4 L 0 -38 L 3 4 Z"
      style.transform="rotate({swing * (2.0 * strain - 1.0)}deg)"
    />
    <circle r="4.5" fill="#4a3220"/>
    <text class="total" y="35">"{play.hooked?.total else 0}"</text>
  </g>
}
